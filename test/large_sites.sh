# Writes the sites for the scripts named large_*.sh.

# Joins its input's lines with commas.
commas() { paste -sd , -; }

# large_site REACH_M KEEP_M DIVIDERS TARGET_DBU NEIGHBORHOODS, each as JSON
large_site() {
  cat <<END
{
  "channel": { "center_mhz": 569, "width_mhz": 6 },
  "power_kw": 10,
  "antenna": {
    "height_m": 300,
    "spacing_m": 1,
    "panel_gain_dbd": 8,
    "panel_pattern": [[0, 1], [30, 0.2], [90, 0]],
    "reach_m": $1,
    "keep_m": $2
  },
  "dividers": $3,
  "cable": { "velocity_factor": 0.88, "loss_db_per_100m": 1.5, "step_m": 0.005 },
  "horizon": { "max_loss_db": 2 },
  "target_dbu": $4,
  "neighborhoods": $5
}
END
}

# site_with_32_panels KEEP_M NEIGHBORHOODS
# This is as tall as real stacks get.
site_with_32_panels() {
  dividers='[
    { "name": "2-way", "shares": [1, 1], "count": 16 },
    { "name": "70/30", "shares": [7, 3], "count": 8 },
    { "name": "4-way", "shares": [1, 1, 1, 1], "count": 8 }
  ]'
  large_site "[$(seq -s , 2 33)]" "$1" "$dividers" 102 "$2"
}

hundred_points="[$(
  for distance in $(seq 1000 100 10900); do
    echo "{ \"name\": \"at $distance\", \"distance_m\": $distance, \"height_m\": 0 }"
  done | commas
)]"

ten_stretches="[$(
  for height in $(seq 0 5 45); do
    echo "{ \"name\": \"$height m up\", \"stretch\": [[700, $height], [9000, $height]] }"
  done | commas
)]"
