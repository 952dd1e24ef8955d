regions meadow fen crypt
levels 1-60

helper gem
  12 garnet
  5 opal
  3 opal in fen
  1 diamond at 30+

helper weapon
  39-1/level rusty_dagger at 1-40   # Fades out by level 40.
  10+1/level steel_sword at 10-40
  40 steel_sword at 41+
  1 moonblade in crypt at 41+
  0 frost_axe                       # Not released yet.

table goblin
  10 nothing
  6 copper
  3 @weapon
  1 @gem

table bog_witch
  5 nothing
  4 eye_of_newt in fen
  3 @gem in fen

table chest
  2 @weapon
  1 @gem
  1 @gem in crypt

kill goblin
  1 @goblin

kill dragon
  1 scale                           # This is sure to drop.
  1 copper x100-250
  3 @chest
  1 @gem x2 in crypt at 20+
