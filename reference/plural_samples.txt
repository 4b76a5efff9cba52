# Written by plural_samples.py from ICU 72. Each paragraph begins with its languages.
# A row marks 100 counts in turn, and holds from each of the counts that follow it.
# 0 is zero, 1 is one, 2 is two, f is few, m is many, . is other

af az bg da de el en et eu fi gl hu ka kk ky lb ml mn mr nb ne nl nn no ps sq sv sw ta te tr ur uz
.1.................................................................................................. 0
.................................................................................................... 100 1000 10000 100000 1000000 2000000 1000000000

am bn fa gu hi hy kn pa si zu
11.................................................................................................. 0
.................................................................................................... 100 1000 10000 100000 1000000 2000000 1000000000

ar
012ffffffffmmmmmmmmmmmmmmmmmmmmmmmmmmmmmmmmmmmmmmmmmmmmmmmmmmmmmmmmmmmmmmmmmmmmmmmmmmmmmmmmmmmmmmmmm 0
...ffffffffmmmmmmmmmmmmmmmmmmmmmmmmmmmmmmmmmmmmmmmmmmmmmmmmmmmmmmmmmmmmmmmmmmmmmmmmmmmmmmmmmmmmmmmmm 100 1000 10000 100000 1000000 2000000 1000000000

be ru uk
m1fffmmmmmmmmmmmmmmmm1fffmmmmmm1fffmmmmmm1fffmmmmmm1fffmmmmmm1fffmmmmmm1fffmmmmmm1fffmmmmmm1fffmmmmm 0 100 1000 10000 100000 1000000 2000000 1000000000

bs hr sr
.1fff................1fff......1fff......1fff......1fff......1fff......1fff......1fff......1fff..... 0 100 1000 10000 100000 1000000 2000000 1000000000

ca es it pt-PT
.1.................................................................................................. 0
.................................................................................................... 100 1000 10000 100000
m................................................................................................... 1000000 2000000 1000000000

cs sk
.1fff............................................................................................... 0
.................................................................................................... 100 1000 10000 100000 1000000 2000000 1000000000

cy
012f..m............................................................................................. 0
.................................................................................................... 100 1000 10000 100000 1000000 2000000 1000000000

fil tl
1111.1.11.1111.1.11.1111.1.11.1111.1.11.1111.1.11.1111.1.11.1111.1.11.1111.1.11.1111.1.11.1111.1.11. 0 100 1000 10000 100000 1000000 2000000 1000000000

fr pt
11.................................................................................................. 0
.................................................................................................... 100 1000 10000 100000
m................................................................................................... 1000000 2000000 1000000000

ga
.12ffffmmmm......................................................................................... 0
.................................................................................................... 100 1000 10000 100000 1000000 2000000 1000000000

gd
.12ffffffff12fffffff................................................................................ 0
.................................................................................................... 100 1000 10000 100000 1000000 2000000 1000000000

he
.12................................................................................................. 0
.................................................................................................... 100 1000 10000 100000 1000000 2000000 1000000000

id ja jv km ko lo ms my th vi yo yue zh
.................................................................................................... 0 100 1000 10000 100000 1000000 2000000 1000000000

is mk
.1...................1.........1.........1.........1.........1.........1.........1.........1........ 0 100 1000 10000 100000 1000000 2000000 1000000000

lt
.1ffffffff...........1ffffffff.1ffffffff.1ffffffff.1ffffffff.1ffffffff.1ffffffff.1ffffffff.1ffffffff 0 100 1000 10000 100000 1000000 2000000 1000000000

lv
01........000000000001........01........01........01........01........01........01........01........ 0 100 1000 10000 100000 1000000 2000000 1000000000

mt
f12ffffffffmmmmmmmmm................................................................................ 0
...ffffffffmmmmmmmmm................................................................................ 100 1000 10000 100000 1000000 2000000 1000000000

pl
m1fffmmmmmmmmmmmmmmmmmfffmmmmmmmfffmmmmmmmfffmmmmmmmfffmmmmmmmfffmmmmmmmfffmmmmmmmfffmmmmmmmfffmmmmm 0
mmfffmmmmmmmmmmmmmmmmmfffmmmmmmmfffmmmmmmmfffmmmmmmmfffmmmmmmmfffmmmmmmmfffmmmmmmmfffmmmmmmmfffmmmmm 100 1000 10000 100000 1000000 2000000 1000000000

ro
f1ffffffffffffffffff................................................................................ 0
.fffffffffffffffffff................................................................................ 100 1000 10000 100000 1000000 2000000 1000000000

sl
.12ff............................................................................................... 0 100 1000 10000 100000 1000000 2000000 1000000000
