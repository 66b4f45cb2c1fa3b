{
  "channel": { "center_mhz": 569, "width_mhz": 6 },
  "power_kw": 1,
  "antenna": {
    "height_m": 220,
    "spacing_m": 1.05,
    "panel_gain_dbd": 8,
    "panel_pattern": [
      [0, 1], [5, 0.95], [10, 0.81], [15, 0.61], [20, 0.39], [30, 0.12], [45, 0.2], [90, 0.03]
    ],
    "reach_m": [5.2, 4.15, 3.1, 2.05, 2.05, 3.1, 4.15, 5.2],
    "keep_m": [5.23, 4.66, 3.83, 4.09, 3.88, 3.79, null, null]
  },
  "dividers": [
    { "name": "even 2-way", "shares": [1, 1], "count": 3, "loss_db": 0.05, "delay_ns": 0.9 },
    { "name": "70/30", "shares": [70, 30], "count": 2, "loss_db": 0.05, "delay_ns": 0.9 },
    { "name": "even 4-way", "shares": [1, 1, 1, 1], "count": 2, "loss_db": 0.08, "delay_ns": 1.3 }
  ],
  "cable": { "velocity_factor": 0.88, "loss_db_per_100m": 2.9, "step_m": 0.01 },
  "horizon": { "max_loss_db": 1.5 },
  "target_dbu": 98,
  "neighborhoods": [
    { "name": "Mill Quarter", "distance_m": 3000, "height_m": 10 },
    { "name": "Old Town", "distance_m": 1550, "height_m": 12 },
    { "name": "Riverside", "distance_m": 1200, "height_m": -20 },
    { "name": "Tower Road", "distance_m": 790, "height_m": 8 },
    { "name": "North Heights", "distance_m": 7000, "height_m": 60, "target_dbu": 102 },
    { "name": "New Estate", "distance_m": 2490, "height_m": 10 }
  ]
}
