{
  "warning_distance": 10,
  "nearby_distance": 30,
  "entrances": {
    "adit": { "east": 0, "north": 0, "up": 4200 },
    "rosario": { "east": 100, "north": 0, "up": 4200 }
  }
}
