{
  "channel": {"center_mhz": 569, "width_mhz": 6},
  "power_kw": 1,
  "antenna": {"height_m": 220, "spacing_m": 1.05, "panel_gain_dbd": 8, "panel_pattern": [[0, 1], [30, 0.12], [90, 0.03]], "reach_m": [3.45, 2.05], "keep_m": [3.7, 2.3]},
  "dividers": [{"name": "55/45", "shares": [55, 45], "count": 0}, {"name": "80/20", "shares": [80, 20], "loss_db": 0.05}],
  "cable": {"velocity_factor": 0.88, "loss_db_per_100m": 2.9, "step_m": 0.05},
  "horizon": {"max_loss_db": 0.4},
  "target_dbu": 98,
  "neighborhoods": [{"name": "Mill Quarter", "distance_m": 3000, "height_m": 10}]
}
