{
  "channel": {"center_mhz": 569, "width_mhz": 6},
  "power_kw": 1,
  "antenna": {"height_m": 220, "spacing_m": 2.1, "panel_gain_dbd": 8, "panel_pattern": [[0, 1], [10, 0.81], [30, 0.12], [90, 0.03]], "reach_m": [3.45, 2.05, 3.2], "keep_m": [93, 5.8, 12.35]},
  "dividers": [{"name": "3-way", "shares": [6, 3, 1]}],
  "cable": {"velocity_factor": 0.88, "loss_db_per_100m": 0.5, "step_m": 0.05},
  "horizon": {"max_loss_db": 1.5},
  "target_dbu": 98,
  "neighborhoods": [{"name": "Old Town", "distance_m": 1900, "height_m": 10}]
}
