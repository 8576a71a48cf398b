Map 1, seed 0: Elderwick County, par 1
BBAAC 30000
BBACC 33300
BAACC 30300

Map 2, seed 0: Millbury County, par 3
AAAAA 03333
CBBBD 03000
CCBBD 00033
CEEED 00333
CEEDD 00000

Map 3, seed 0: Oakfield County, par 3
DDAAAA 110023
DDABBA 110133
DDCCBB 312112
ECCCCB 321011
EEEEEB 020000

Map 4, seed 0: Oakdale County, par 4
AAAAAAA 0112000
BDDDDCC 0023110
BBBDDCC 1233310
BBEEDCC 3022220
BEEEEEC 3201100

Map 5, seed 0: Stonebury County, par 5
BBBAAA 000000
BBBAAC 330300
DDFACC 330303
DFFCCC 303333
DFFEEE 000330
DDFEEE 030000

Map 6, seed 0: Stonebrook County, par 6
BBAACCC 0013112
BBAAACC 3022331
BBBAACC 2221313
DDDEEEE 2100010
DDDDEEE 2201010

Map 7, seed 0: Coldfield County, par 7
DAAAAAA 0000000
DDBBCCA 0000000
DDBBCCC 0001000
DDBBBCC 0002211
FFFGEEE 0023333
FFGGGEE 0133331
FFGGGEE 0123323

Map 8, seed 0: Coldford County, par 9
BBBBAAAA 03333330
BECCAAAA 03333332
BECCCCDD 01333322
BEFFCCDD 00033230
BEFFGGDD 00201000
EEFFGGGD 00010000
EEFFGGGD 00000000

Map 1, seed 42: Wrenford County, par 1
CCABB 00033
CCABB 00333
CAAAB 00300

Map 2, seed 42: Fernmont County, par 3
BBAAA 30000
BBAAC 33330
EBCCC 33030
EECDD 03300
EEDDD 00000

Map 3, seed 42: Coldmont County, par 3
CCCEAA 113201
CBBEAA 113311
CBEEAD 122133
CBEDAD 000122
BBEDDD 000001

Map 4, seed 42: Ashwick County, par 4
AAABBBC 0100000
ADABBCC 0233000
ADDBBCC 2333110
ADDEEEC 0213321
DDEEEEC 0012311

Map 5, seed 42: Oakwick County, par 5
BBCCAA 000030
BBCAAA 000333
BBCCCA 000333
DDDEEE 000333
DDDFFE 000303
FFFFEE 000333

Map 6, seed 42: Oakbrook County, par 6
AAAACCB 3211010
ACCCCCB 1233201
AADEEBB 2322113
DDDEEBB 1310212
DDDEEEB 0000011

Map 7, seed 42: Fernbury County, par 7
BBAACCC 0013333
BBAAACC 0003333
BBBAACC 0021333
DDFFFEE 0002313
DDFFFEE 0000111
DDFGGEE 0000000
DGGGGGE 0000000

Map 8, seed 42: Coldwick County, par 9
BBCCCAAA 00000000
BBBCCAAA 00101000
BBBCCDAA 00232000
EGGGCDDD 02333300
EEGGFFDD 11333311
EEGGFFFD 11233321
EEEGFFFD 00233313

Map 1, seed 99999: Bramford County, par 1
BBBBC 00030
AAABC 00333
AACCC 00330

Map 2, seed 99999: Oakhaven County, par 3
CCCBB 00000
CACBB 30000
AAADB 03000
EEADD 33330
EEEDD 33330

Map 3, seed 99999: Ferndale County, par 3
AAAAAC 000332
BBBBAC 012122
BBEEEC 023312
DDDEEC 122000
DDDECC 012100

Map 4, seed 99999: Coldmont County, par 4
BBCCCAA 0013322
BBCCCAA 0023132
BBBCAAA 0000100
DDDEEEE 0012311
DDDDEEE 0012332

Map 5, seed 99999: Stonebrook County, par 5
AAABBB 333300
AAABBB 033300
CCCDDD 000000
CCCDDE 003303
FFFEDE 003300
FFFEEE 003303

Map 6, seed 99999: Ashdale County, par 6
AAAAAAC 0001200
ABBBBCC 3220212
DBBBCCC 1222231
DDDEEEC 0322122
DDDEEEE 1210011

Map 7, seed 99999: Oakbury County, par 7
BBBAAAA 0000000
BBBCAAA 0000000
BDCCCEE 0001020
DDDDCEE 0013321
FDDCCEE 0112332
FFFGGGE 0003333
FFFGGGG 0122331

Map 8, seed 99999: Fernbury County, par 9
AAACCCBB 00000000
AAACCBBB 00000100
AACCCBDB 00003300
EEEFFFDB 00011313
EEFFFDDD 21323331
EEEFFGGD 33123331
GGGGGGDD 33312320

Map 1, seed 4294967295: Milldale County, par 1
CBBAA 03300
CCBAA 00303
CCBBA 00033

Map 2, seed 4294967295: Stonemont County, par 3
AAABB 00000
DDABB 00030
CDAEB 00330
CDDEE 03333
CCCEE 00333

Map 3, seed 4294967295: Fernbury County, par 3
AAAADD 021232
ACCABD 031331
CCEEBD 023331
CCEBBD 002010
EEEBBD 000000

Map 4, seed 4294967295: Harhaven County, par 4
AAABBBB 0000223
AAAABBB 0000023
DDDECCC 1121022
DDEEECC 1331011
DDEEECC 3332000

Map 5, seed 4294967295: Wrenbury County, par 5
CAAABB 003333
CCAABB 003333
CCCABB 003033
EEFFDD 000000
EEFFDD 000333
EEFFDD 000300

Map 6, seed 4294967295: Harbrook County, par 6
AAAAAAA 2202122
DBBBBCC 2111313
DDBBBCC 3112100
DDEEECC 2132020
DDEEEEC 1110110

Map 7, seed 4294967295: Brammont County, par 7
AAABBBB 0000000
AAAABBB 1100000
DDDCCEE 1332100
DDCCCEE 3232100
DDCCEEE 3332200
FFFGGGG 1232200
FFFFGGG 0021000

Map 8, seed 4294967295: Bramridge County, par 9
BBBAAACC 33333220
BBBAAACC 33333010
EBBAACCC 33332300
EEDDDCFF 33332000
EEDDDDFF 20110000
EEDGGGFF 00000000
EGGGGGFF 00000000

