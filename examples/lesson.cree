# kîspin stays as it is in a comment, and in a string.
class = ["A", "B"]
len = akihta(class)

ᑮᐢᐱᐣ len > 2:
    ᒪᓯᓇᐦᐊ("kîspin")
mâka kîspin namôya len:
    masinaha(namôya kîkway)
kotak:
    masinaha(len)
