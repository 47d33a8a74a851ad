{
  "depot": "Brunswick Depot",
  "relief_stops": ["Moreland Rd", "Park St"],
  "walks": [
    {"from": "Brunswick Depot", "to": "Moreland Rd", "minutes": 4},
    {"from": "Brunswick Depot", "to": "Park St", "minutes": 25},
    {"from": "Moreland Rd", "to": "Park St", "minutes": 28}
  ],
  "terms": {
    "max_continuous_driving": 270,
    "min_meal": 40,
    "max_without_meal": 300,
    "max_span": 600,
    "sign_on": 10,
    "sign_off": 5,
    "min_paid": 240
  },
  "trams": [
    {"name": "B1", "workings": [[
      {"time": "05:00", "stop": "Brunswick Depot"}, {"time": "05:04", "stop": "Moreland Rd"},
      {"time": "05:18", "stop": "Park St"}, {"time": "05:42", "stop": "Flinders St"},
      {"time": "06:12", "stop": "Park St"}, {"time": "06:26", "stop": "Moreland Rd"},
      {"time": "06:40", "stop": "North Coburg"}, {"time": "07:00", "stop": "Moreland Rd"},
      {"time": "07:14", "stop": "Park St"}, {"time": "07:38", "stop": "Flinders St"},
      {"time": "08:08", "stop": "Park St"}, {"time": "08:22", "stop": "Moreland Rd"},
      {"time": "08:36", "stop": "North Coburg"}, {"time": "08:56", "stop": "Moreland Rd"},
      {"time": "09:10", "stop": "Park St"}, {"time": "09:34", "stop": "Flinders St"},
      {"time": "10:04", "stop": "Park St"}, {"time": "10:18", "stop": "Moreland Rd"},
      {"time": "10:32", "stop": "North Coburg"}, {"time": "10:52", "stop": "Moreland Rd"},
      {"time": "11:06", "stop": "Park St"}, {"time": "11:30", "stop": "Flinders St"},
      {"time": "12:00", "stop": "Park St"}, {"time": "12:14", "stop": "Moreland Rd"},
      {"time": "12:28", "stop": "North Coburg"}, {"time": "12:48", "stop": "Moreland Rd"},
      {"time": "13:02", "stop": "Park St"}, {"time": "13:26", "stop": "Flinders St"},
      {"time": "13:56", "stop": "Park St"}, {"time": "14:10", "stop": "Moreland Rd"},
      {"time": "14:24", "stop": "North Coburg"}, {"time": "14:44", "stop": "Moreland Rd"},
      {"time": "14:58", "stop": "Park St"}, {"time": "15:22", "stop": "Flinders St"},
      {"time": "15:52", "stop": "Park St"}, {"time": "16:06", "stop": "Moreland Rd"},
      {"time": "16:20", "stop": "North Coburg"}, {"time": "16:40", "stop": "Moreland Rd"},
      {"time": "16:54", "stop": "Park St"}, {"time": "17:18", "stop": "Flinders St"},
      {"time": "17:48", "stop": "Park St"}, {"time": "18:02", "stop": "Moreland Rd"},
      {"time": "18:16", "stop": "North Coburg"}, {"time": "18:36", "stop": "Moreland Rd"},
      {"time": "18:50", "stop": "Park St"}, {"time": "19:14", "stop": "Flinders St"},
      {"time": "19:44", "stop": "Park St"}, {"time": "19:58", "stop": "Moreland Rd"},
      {"time": "20:12", "stop": "North Coburg"}, {"time": "20:32", "stop": "Moreland Rd"},
      {"time": "20:46", "stop": "Park St"}, {"time": "21:10", "stop": "Flinders St"},
      {"time": "21:40", "stop": "Park St"}, {"time": "21:54", "stop": "Moreland Rd"},
      {"time": "22:08", "stop": "North Coburg"}, {"time": "22:28", "stop": "Moreland Rd"},
      {"time": "22:42", "stop": "Park St"}, {"time": "23:06", "stop": "Flinders St"},
      {"time": "23:36", "stop": "Park St"}, {"time": "23:50", "stop": "Moreland Rd"},
      {"time": "23:54", "stop": "Brunswick Depot"}
    ]]},
    {"name": "B2", "workings": [[
      {"time": "05:50", "stop": "Brunswick Depot"}, {"time": "05:54", "stop": "Moreland Rd"},
      {"time": "06:08", "stop": "Park St"}, {"time": "06:32", "stop": "Flinders St"},
      {"time": "07:02", "stop": "Park St"}, {"time": "07:16", "stop": "Moreland Rd"},
      {"time": "07:30", "stop": "North Coburg"}, {"time": "07:50", "stop": "Moreland Rd"},
      {"time": "08:04", "stop": "Park St"}, {"time": "08:28", "stop": "Flinders St"},
      {"time": "08:58", "stop": "Park St"}, {"time": "09:12", "stop": "Moreland Rd"},
      {"time": "09:26", "stop": "North Coburg"}, {"time": "09:46", "stop": "Moreland Rd"},
      {"time": "10:00", "stop": "Park St"}, {"time": "10:24", "stop": "Flinders St"},
      {"time": "10:54", "stop": "Park St"}, {"time": "11:08", "stop": "Moreland Rd"},
      {"time": "11:22", "stop": "North Coburg"}, {"time": "11:42", "stop": "Moreland Rd"},
      {"time": "11:56", "stop": "Park St"}, {"time": "12:20", "stop": "Flinders St"},
      {"time": "12:50", "stop": "Park St"}, {"time": "13:04", "stop": "Moreland Rd"},
      {"time": "13:18", "stop": "North Coburg"}, {"time": "13:38", "stop": "Moreland Rd"},
      {"time": "13:52", "stop": "Park St"}, {"time": "14:16", "stop": "Flinders St"},
      {"time": "14:46", "stop": "Park St"}, {"time": "15:00", "stop": "Moreland Rd"},
      {"time": "15:14", "stop": "North Coburg"}, {"time": "15:34", "stop": "Moreland Rd"},
      {"time": "15:48", "stop": "Park St"}, {"time": "16:12", "stop": "Flinders St"},
      {"time": "16:42", "stop": "Park St"}, {"time": "16:56", "stop": "Moreland Rd"},
      {"time": "17:10", "stop": "North Coburg"}, {"time": "17:30", "stop": "Moreland Rd"},
      {"time": "17:44", "stop": "Park St"}, {"time": "18:08", "stop": "Flinders St"},
      {"time": "18:38", "stop": "Park St"}, {"time": "18:52", "stop": "Moreland Rd"},
      {"time": "18:56", "stop": "Brunswick Depot"}
    ]]},
    {"name": "B3", "workings": [[
      {"time": "06:40", "stop": "Brunswick Depot"}, {"time": "06:44", "stop": "Moreland Rd"},
      {"time": "06:58", "stop": "Park St"}, {"time": "07:22", "stop": "Flinders St"},
      {"time": "07:52", "stop": "Park St"}, {"time": "08:06", "stop": "Moreland Rd"},
      {"time": "08:20", "stop": "North Coburg"}, {"time": "08:40", "stop": "Moreland Rd"},
      {"time": "08:54", "stop": "Park St"}, {"time": "09:18", "stop": "Flinders St"},
      {"time": "09:48", "stop": "Park St"}, {"time": "10:02", "stop": "Moreland Rd"},
      {"time": "10:06", "stop": "Brunswick Depot"}
    ], [
      {"time": "15:20", "stop": "Brunswick Depot"}, {"time": "15:24", "stop": "Moreland Rd"},
      {"time": "15:38", "stop": "Park St"}, {"time": "16:02", "stop": "Flinders St"},
      {"time": "16:32", "stop": "Park St"}, {"time": "16:46", "stop": "Moreland Rd"},
      {"time": "17:00", "stop": "North Coburg"}, {"time": "17:20", "stop": "Moreland Rd"},
      {"time": "17:34", "stop": "Park St"}, {"time": "17:58", "stop": "Flinders St"},
      {"time": "18:28", "stop": "Park St"}, {"time": "18:42", "stop": "Moreland Rd"},
      {"time": "18:46", "stop": "Brunswick Depot"}
    ]]}
  ]
}
