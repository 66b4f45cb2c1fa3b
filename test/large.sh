#!/bin/sh
# Designs a stack that's as tall as real ones get: 32 panels, for 100 neighborhoods, then again
# with every other cable kept, and then for ten stretches.
set -eu

reaches=$(seq -s , 2 33)
neighborhoods=$(
  for distance in $(seq 1000 100 10900); do
    echo "{ \"name\": \"at $distance\", \"distance_m\": $distance, \"height_m\": 0 }"
  done | paste -sd , -
)

cat > site.json <<END
{
  "channel": { "center_mhz": 569, "width_mhz": 6 },
  "power_kw": 10,
  "antenna": {
    "height_m": 300,
    "spacing_m": 1,
    "panel_gain_dbd": 8,
    "panel_pattern": [[0, 1], [30, 0.2], [90, 0]],
    "reach_m": [$reaches]
  },
  "dividers": [
    { "name": "2-way", "shares": [1, 1], "count": 16 },
    { "name": "70/30", "shares": [7, 3], "count": 8 },
    { "name": "4-way", "shares": [1, 1, 1, 1], "count": 8 }
  ],
  "cable": { "velocity_factor": 0.88, "loss_db_per_100m": 1.5, "step_m": 0.005 },
  "horizon": { "max_loss_db": 2 },
  "target_dbu": 102,
  "neighborhoods": [$neighborhoods]
}
END

"$PROGRAM" site.json --starts 8 > out
grep -q 'Neighborhoods covered: 100 of 100' out

every_other_length() {
  awk '/^CABLES/, /^$/ { if ($3 == "output") print $1 % 2 ? $5 : "null" }' out | paste -sd , -
}

kept=$(every_other_length)
sed "s/\"reach_m\"/\"keep_m\": [$kept], &/" site.json > kept.json
"$PROGRAM" kept.json --starts 8 > out
grep -q 'Neighborhoods covered: 100 of 100' out
[ "$(every_other_length)" = "$kept" ]
[ "$(grep -c ' keep$' out)" = 16 ]

stretches=$(
  for height in $(seq 0 5 45); do
    echo "{ \"name\": \"$height m up\", \"stretch\": [[700, $height], [9000, $height]] }"
  done | paste -sd , -
)

sed "s/\"neighborhoods\": .*/\"neighborhoods\": [$stretches]/" site.json > stretches.json
"$PROGRAM" stretches.json --starts 8 > out
grep -q 'Neighborhoods covered: 10 of 10' out

# Seven kept cables and 19 unlike 7-way dividers make 95,760 wirings, which are all tried.
kinds=$(
  for kind in $(seq 1 19); do
    echo "{ \"name\": \"$kind\", \"shares\": [$(seq -s , "$kind" $((kind + 6)))] }"
  done | paste -sd , -
)

sed -e '/"name": "70.30"/d; /"name": "4-way"/d' -e "s/{ \"name\": \"2-way\".*/$kinds/" \
  -e 's/"reach_m": .*/"reach_m": [2, 2, 2, 2, 2, 2, 2], "keep_m": [3, 3, 3, 3, 3, 3, 3]/' \
  -e 's/"target_dbu": 102/"target_dbu": 100/' stretches.json > wirings.json
"$PROGRAM" wirings.json --starts 1 > out
"$PROGRAM" wirings.json --starts 9 --seed 2 | diff out -
