{
  "name": "Hanle",
  "latitude": 32.7794,
  "longitude": 78.9642,
  "utc_offset": "+05:30",
  "mount": {
    "azimuth": { "min": -270, "max": 270, "speed": 1.0, "parked": 0 },
    "altitude": { "min": 10, "max": 88, "speed": 0.5, "parked": 85 },
    "settle_seconds": 10
  },
  "skyline": [
    [0, 12], [40, 16], [75, 11], [110, 14], [150, 19], [180, 13],
    [215, 15], [250, 21], [275, 27], [300, 18], [330, 14]
  ]
}
