{
  "channel": {"center_mhz": 569, "width_mhz": 6},
  "power_kw": 1,
  "antenna": {"height_m": 220, "spacing_m": 2.1, "panel_gain_dbd": 8, "panel_pattern": [[0, 1], [10, 0.81], [30, 0.12], [90, 0.03]], "reach_m": [3.45, 2.05, 3.2], "keep_m": [5.5, 3.7, 4.65]},
  "dividers": [{"name": "70/30", "shares": [70, 30]}, {"name": "55/45", "shares": [55, 45]}],
  "cable": {"velocity_factor": 0.88, "loss_db_per_100m": 7, "step_m": 0.05},
  "horizon": {"max_loss_db": 1},
  "target_dbu": 98,
  "neighborhoods": [{"name": "Old Town", "distance_m": 1550, "height_m": 12}]
}
