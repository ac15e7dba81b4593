len = [1, 2]
masinaha(akihta(len) + ᐊᑭᐦᑕ(3))
