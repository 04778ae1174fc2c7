{
  "answer_within_seconds": 2,
  "resend_every_seconds": 1,
  "judges": [
    {"name": "ann", "tablet": "127.0.0.1:7001"},
    {"name": "bo", "tablet": "127.0.0.1:7002"},
    {"name": "cy", "tablet": "127.0.0.1:7003"},
    {"name": "ray", "tablet": "127.0.0.1:7004"},
    {"name": "sue", "tablet": "127.0.0.1:7005"}
  ],
  "reserves": ["ray", "sue"],
  "projects": [
    {"name": "volcano", "judges": ["ann", "bo", "cy"], "conflicts": ["ray"], "cutoff_seconds": 5}
  ]
}
