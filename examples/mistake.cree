ᑮᐢᐱᐣ ᓇᒨᔭ ᑖᐻ
    ᒪᓯᓇᐦᐊ(1)
