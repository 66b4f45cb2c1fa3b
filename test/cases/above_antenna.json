{
  "channel": {"center_mhz": 205.5, "width_mhz": 7},
  "power_kw": 1,
  "antenna": {"height_m": 220, "spacing_m": 1.6, "panel_gain_dbd": 8, "panel_pattern": [[-90, 0.02], [-10, 0.5], [2, 1], [30, 0.3], [90, 0.05]], "reach_m": [3.45, 2.05]},
  "dividers": [{"name": "70/30", "shares": [70, 30], "loss_db": 0.05, "delay_ns": 0.9}],
  "cable": {"velocity_factor": 0.88, "loss_db_per_100m": 2.9, "step_m": 0.05},
  "horizon": {"max_loss_db": 1, "degrees_below": 1.2},
  "target_dbu": 98,
  "neighborhoods": [{"name": "High Farms", "distance_m": 2000, "height_m": 330, "target_dbu": 100}, {"name": "Tower Road", "distance_m": 790, "height_m": 8}]
}
