# This only shows the format. No community has chosen these words for programming, so replace them
# with your own. The command has no words but those in the glossary that you give it.

kîspin = if
mâka kîspin = elif
kotak = else
êkwa = and
ahpô = or
namôya = not
tâpwê = True
namôya kîkway = None
pê-kîwê = return
masinaha = print
akihta = len

ᑮᐢᐱᐣ = if
ᒫᑲ ᑮᐢᐱᐣ = elif
ᑯᑕᐠ = else
ᐁᑿ = and
ᐊᐦᐴ = or
ᓇᒨᔭ = not
ᑖᐻ = True
ᓇᒨᔭ ᑮᑿᕀ = None
ᐯ ᑮᐍ = return
ᒪᓯᓇᐦᐊ = print
ᐊᑭᐦᑕ = len
