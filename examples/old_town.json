{
  "channel": { "center_mhz": 569, "width_mhz": 6 },
  "power_kw": 1,
  "antenna": {
    "height_m": 220,
    "spacing_m": 2.1,
    "panel_gain_dbd": 8,
    "panel_pattern": [[0, 1], [10, 0.81], [30, 0.12], [90, 0.03]],
    "reach_m": [3.45, 2.05]
  },
  "dividers": [{ "name": "55/45", "shares": [55, 45], "delay_ns": 0.9 }],
  "cable": { "velocity_factor": 0.88, "loss_db_per_100m": 7, "step_m": 0.05 },
  "horizon": { "max_loss_db": 0.3 },
  "target_dbu": 98,
  "neighborhoods": [{ "name": "Old Town", "stretch": [[1200, 10], [2000, 10]] }]
}
