#!/bin/sh
# The claims that an importer has to prove depend on the calls that it makes, so this tries each
# call by itself. Run it from the project's top.
exec test/importer.sh \
  'loot.compile("")' \
  'image.tables() + image.regions() + image.items() + ["{image.levels()}"]' \
  'image.drops("t", "r", 1).draw(edit coins)' \
  'image.drops("t", "r", 1).chance("gem").to_float()' \
  'image.drops("t", "r", 1).chances()' \
  'image.sources("gem")' \
  'image.kills()' \
  'image.kill("k", "r", 1).draw(edit coins, edit bag)' \
  'image.kill("k", "r", 1).payout("gem").chance.to_float()' \
  'image.kill("k", "r", 1).payouts()' \
  'image.kill_sources("gem")'
