{
  "channel": {"center_mhz": 569, "width_mhz": 6},
  "power_kw": 1.01,
  "antenna": {"height_m": 220, "spacing_m": 2.1, "panel_gain_dbd": 8, "panel_pattern": [[0, 1], [10, 0.81], [30, 0.12], [90, 0.03]], "reach_m": [3.45, 2.05, 3.2], "keep_m": [null, 3.35, null]},
  "dividers": [{"name": "3-way", "shares": [5, 3, 2], "loss_db": 0.05, "delay_ns": 1.2}],
  "cable": {"velocity_factor": 0.88, "loss_db_per_100m": 7, "step_m": 0.05},
  "horizon": {"max_loss_db": 1},
  "target_dbu": 98,
  "neighborhoods": [{"name": "Mill Quarter", "distance_m": 2300, "height_m": 10}, {"name": "Riverside", "distance_m": 1200, "height_m": -20}]
}
