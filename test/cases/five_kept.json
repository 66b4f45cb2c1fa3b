{
  "channel": {"center_mhz": 569, "width_mhz": 6},
  "power_kw": 1,
  "antenna": {"height_m": 220, "spacing_m": 1.05, "panel_gain_dbd": 8, "panel_pattern": [[0, 1], [30, 0.12], [90, 0.03]], "reach_m": [2, 2, 2, 2, 2], "keep_m": [2.49, 3.92, 2.73, 3.19, 2.29]},
  "dividers": [{"name": "2-way", "shares": [4, 3], "loss_db": 0.1, "delay_ns": 1.11}, {"name": "4-way", "shares": [22, 10, 30, 18], "loss_db": 0.1, "delay_ns": 1.43}],
  "cable": {"velocity_factor": 0.88, "loss_db_per_100m": 2.9, "step_m": 0.01},
  "horizon": {"max_loss_db": 2},
  "target_dbu": 98,
  "neighborhoods": [{"name": "Mill Quarter", "distance_m": 3000, "height_m": 10}]
}
