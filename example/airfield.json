{
  "runway": { "from": { "x": 0, "y": 0 }, "to": { "x": 2000, "y": 0 } },
  "speakers": [
    { "name": "north-west", "at": { "x": 400, "y": 80 }, "reach": 600 },
    { "name": "north-east", "at": { "x": 1400, "y": 80 }, "reach": 600 },
    { "name": "south-west", "at": { "x": 600, "y": -80 }, "reach": 600 },
    { "name": "south-east", "at": { "x": 1600, "y": -80 }, "reach": 600 },
    { "name": "north-fence", "at": { "x": 700, "y": 450 }, "reach": 600 }
  ],
  "sounds": [
    { "name": "gull-distress", "seconds": 40, "rest_seconds": 600, "species": ["gull"] },
    { "name": "lapwing-alarm", "seconds": 30, "rest_seconds": 600, "species": ["lapwing"] },
    { "name": "falcon", "seconds": 15, "rest_seconds": 300 },
    { "name": "bang", "seconds": 2, "rest_seconds": 900 }
  ],
  "quiet": [{ "from": "23:00", "to": "05:00" }],
  "gap": { "min_seconds": 45, "max_seconds": 240 }
}
