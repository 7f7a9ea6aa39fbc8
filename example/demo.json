{
  "runway": { "from": { "x": 0, "y": 0 }, "to": { "x": 2000, "y": 0 } },
  "speakers": [
    { "name": "verge", "at": { "x": 500, "y": 80 }, "reach": 600 },
    { "name": "fence", "at": { "x": 500, "y": 450 }, "reach": 600 }
  ],
  "sounds": [
    { "name": "gull-distress", "seconds": 40, "rest_seconds": 600, "species": ["gull"] },
    { "name": "lapwing-alarm", "seconds": 30, "rest_seconds": 600, "species": ["lapwing"] }
  ],
  "gap": { "min_seconds": 1, "max_seconds": 2 }
}
