/* Each weather's colors. They're registered, so that one weather can fade into the next. */
@property --sky-high { syntax: "<color>"; inherits: true; initial-value: white }
@property --sky-low { syntax: "<color>"; inherits: true; initial-value: white }
@property --stone-top { syntax: "<color>"; inherits: true; initial-value: white }
@property --stone-lit { syntax: "<color>"; inherits: true; initial-value: white }
@property --stone-shaded { syntax: "<color>"; inherits: true; initial-value: white }
@property --roof { syntax: "<color>"; inherits: true; initial-value: white }
@property --window { syntax: "<color>"; inherits: true; initial-value: white }

[class*="weather-"] { --stone-line: color-mix(in oklab, var(--stone-shaded) 75%, #1c1838) }

.weather-fair {
  --sky-high: #7fc4e0; --sky-low: #fbeed7; --orb: #fffbe6; --clouds: 0.6;
  --stone-top: #fff4de; --stone-lit: #f0b992; --stone-shaded: #b9756f; --roof: #3f9c9a; --window: #59394f;
}

.weather-blossom {
  --sky-high: #f0aec6; --sky-low: #fdf0e0; --orb: #fffaf0; --orb-top: 5%;
  --stone-top: #fffaf2; --stone-lit: #f3bdb4; --stone-shaded: #b97898; --roof: #6fae7c; --window: #5e3654;
}

.weather-autumn {
  --sky-high: #e9ab55; --sky-low: #fbebc4; --orb: #fff3c9; --orb-top: 14%;
  --stone-top: #fff3d4; --stone-lit: #dd9760; --stone-shaded: #9c5645; --roof: #9c3b35; --window: #4f2b2e;
}

.weather-sunset {
  --sky-high: #64489a; --sky-low: #ffab73; --orb: #ffd9a0; --orb-top: 27%; --clouds: 0.22;
  --stone-top: #ffe3c2; --stone-lit: #ee8a70; --stone-shaded: #7d4477; --roof: #f2b84b; --window: #3d2350;
}

.weather-snow {
  --sky-high: #8aa6c9; --sky-low: #dfe9f4; --clouds: 0.5;
  --stone-top: #ffffff; --stone-lit: #b9cbe3; --stone-shaded: #7181b0; --roof: #c75c5c; --window: #ffe19a;
}

.weather-aurora {
  --sky-high: #0b1d3a; --sky-low: #1d5560; --lights: 1; --clouds: 0.03;
  --stone-top: #d9f7ee; --stone-lit: #6fb1b6; --stone-shaded: #3a5f8c; --roof: #a583e0; --window: #ffe9a6;
}

.weather-night {
  --sky-high: #0e1030; --sky-low: #373571; --orb: #f4f1dc; --clouds: 0.05;
  --stone-top: #dedcf7; --stone-lit: #8b88c7; --stone-shaded: #4e4a8f; --roof: #e0b34e; --window: #ffdf8a;
}

.weather-fireflies {
  --sky-high: #14262b; --sky-low: #4a5f3e; --clouds: 0.04;
  --stone-top: #eaeec2; --stone-lit: #96a66f; --stone-shaded: #4d6857; --roof: #d9824a; --window: #fff2a0;
}

.weather-tide {
  --sky-high: #46b9c0; --sky-low: #104a7a; --lights: 0.45; --clouds: 0;
  --stone-top: #e3faee; --stone-lit: #7fd0c3; --stone-shaded: #347f9c; --roof: #f28577; --window: #17405e;
}

.weather-storm {
  --sky-high: #2c3447; --sky-low: #6d7c90; --clouds: 0.14;
  --stone-top: #e0e5e8; --stone-lit: #939fae; --stone-shaded: #505a75; --roof: #c99a3f; --window: #ffe19a;
}

.weather-fog {
  --sky-high: #aeb0bb; --sky-low: #e4e1dd; --clouds: 0.6;
  --stone-top: #fbf9f4; --stone-lit: #c9c1ba; --stone-shaded: #8d8695; --roof: #74838f; --window: #524c5e;
}

.weather-drizzle {
  --sky-high: #6f94a3; --sky-low: #cfe0d6; --clouds: 0.35;
  --stone-top: #f3f6e8; --stone-lit: #b2c7ae; --stone-shaded: #64878a; --roof: #d9a441; --window: #344a55;
}
