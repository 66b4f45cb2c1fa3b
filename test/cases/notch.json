{
  "channel": {"center_mhz": 569, "width_mhz": 6},
  "power_kw": 1.05,
  "antenna": {"height_m": 220, "spacing_m": 2.1, "panel_gain_dbd": 8, "panel_pattern": [[0, 1], [3, 0.95], [3.001, 0.1], [3.002, 0.95], [10, 0.81], [30, 0.12], [90, 0.03]], "reach_m": [3.45, 2.05]},
  "dividers": [{"name": "55/45", "shares": [55, 45]}],
  "cable": {"velocity_factor": 0.88, "loss_db_per_100m": 7, "step_m": 0.05},
  "horizon": {"max_loss_db": 0.25},
  "target_dbu": 100,
  "neighborhoods": [{"name": "Long Road", "stretch": [[3000, 10], [6000, 10]]}]
}
