{
  "channel": {"center_mhz": 569, "width_mhz": 6},
  "power_kw": 1,
  "antenna": {"height_m": 220, "spacing_m": 0.5, "panel_gain_dbd": 8, "panel_pattern": [[0, 1], [30, 0.12], [90, 0.03]], "reach_m": [2.6, 2.05]},
  "dividers": [{"name": "70/30", "shares": [70, 30], "loss_db": 0.05, "delay_ns": 0.9}],
  "cable": {"velocity_factor": 0.88, "loss_db_per_100m": 2.9, "step_m": 0.0254},
  "horizon": {"max_loss_db": 1},
  "target_dbu": 98,
  "neighborhoods": []
}
