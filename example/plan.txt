zone: Europe/London
gap limit: 6h

planting: Tomato
  sown: 2026-03-01
  base: 10C
  milestone Sprouted: 50 C-days
  milestone True leaves: 270 F-days
  milestone Flowering: 550 C-days, 700 mol

planting: Columbine
  sown: 2026-03-02 09:00
  base: 40F
  chill below: 8C
  milestone Seed swollen: 30 C-days
  milestone Sprouted: 150 chill-hours, 120 C-days
