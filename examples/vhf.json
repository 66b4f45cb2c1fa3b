{
  "channel": { "center_mhz": 57, "width_mhz": 6 },
  "power_kw": 1,
  "antenna": {
    "height_m": 220,
    "spacing_m": 5.3,
    "panel_gain_dbd": 8,
    "panel_pattern": [[0, 1], [10, 0.81], [30, 0.12], [90, 0.03]],
    "reach_m": [12, 7],
    "keep_m": [16.35, 11.35]
  },
  "dividers": [{ "name": "52/48", "shares": [52, 48], "delay_ns": 0.9 }],
  "cable": { "velocity_factor": 0.88, "loss_db_per_100m": 2.9, "step_m": 0.05 },
  "horizon": { "max_loss_db": 1.5 },
  "target_dbu": 90,
  "neighborhoods": [
    { "name": "Tower Road", "distance_m": 390, "height_m": 10 },
    { "name": "Mill Quarter", "distance_m": 3000, "height_m": 10 }
  ]
}
