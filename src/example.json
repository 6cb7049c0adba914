{
  "stops": [
    {"name": "Anand Vihar ISBT", "on": 633, "off": 0},
    {"name": "Mother Dairy", "on": 328, "off": 75},
    {"name": "Akshardham", "on": 302, "off": 134},
    {"name": "Sarai Kale Khan", "on": 510, "off": 272},
    {"name": "Ashram", "on": 362, "off": 277},
    {"name": "Lajpat Nagar", "on": 232, "off": 446},
    {"name": "AIIMS", "on": 76, "off": 806},
    {"name": "Green Park", "on": 28, "off": 133},
    {"name": "Hauz Khas", "on": 21, "off": 140},
    {"name": "IIT Gate", "on": 15, "off": 72},
    {"name": "Qutub Minar", "on": 6, "off": 70},
    {"name": "Mehrauli", "on": 0, "off": 88}
  ],
  "surveys": [
    {"from": 1, "to": 4, "riders": 131},
    {"from": 1, "to": 7, "riders": 121},
    {"from": 4, "to": 9, "riders": 24},
    {"from": 6, "to": 7, "riders": 156}
  ]
}
