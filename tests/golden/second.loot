# second.bin is what the first release that wrote version 2 of the format compiled this to.
regions fen crypt
levels 1-6

table goblin
  700 nothing
  200 gold
  10+1/level @gem
  9 @gear
  3 bone in crypt at 4+

table chest
  1+1/level @gem
  2 @gear

table rat
  5 nothing
  2 tail
  1 fang

table husk

helper gem
  1000 gem0
  1037 gem1
  1074 gem2
  1111 gem3
  1148 gem4
  1185 gem5
  1222 gem6
  1259 gem7
  1296 gem8
  1333 gem9
  1370 gem10
  1407 gem11
  1444 gem12
  1481 gem13
  1518 gem14
  1555 gem15
  1592 gem16
  1629 gem17
  1666 gem18
  1703 gem19
  1740 gem20
  1777 gem21
  1814 gem22
  1851 gem23
  1888 gem24
  1925 gem25
  1962 gem26
  1999 gem27
  2036 gem28
  2073 gem29

helper gear
  1000 gear0
  1037 gear1
  1074 gear2
  1111 gear3
  1148 gear4
  1185 gear5
  1222 gear6
  1259 gear7
  1296 gear8
  1333 gear9
  1370 gear10
  1407 gear11
  1444 gear12
  1481 gear13
  1518 gear14
  1555 gear15
  1592 gear16
  1629 gear17
  1666 gear18
  1703 gear19
  1740 gear20
  1777 gear21
  1814 gear22
  1851 gear23
  1888 gear24
  1925 gear25
  1962 gear26
  1999 gear27
  2036 gear28
  2073 gear29
  2110 gear30
  2147 gear31
  2184 gear32
  2221 gear33
  2258 gear34
  2295 gear35
  2332 gear36
  2369 gear37
  2406 gear38
  2443 gear39
