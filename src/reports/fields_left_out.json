{
  "area_ha": 0.5,
  "trees_planted": 550,
  "discount_percent": 6,
  "growth": [
    { "age": 3, "diameter_cm": 6, "height_m": 6 },
    { "age": 5, "diameter_cm": 10, "height_m": 9.5 },
    { "age": 10, "diameter_cm": 18.5, "height_m": 15 },
    { "age": 15, "diameter_cm": 25.5, "height_m": 18.5 }
  ],
  "crowding": [
    { "basal_area_m2_per_ha": 8, "growth_percent": 100, "loss_percent": 0.5 },
    { "basal_area_m2_per_ha": 15, "growth_percent": 80, "loss_percent": 0.7 },
    { "basal_area_m2_per_ha": 22, "growth_percent": 50, "loss_percent": 1.5 },
    { "basal_area_m2_per_ha": 30, "growth_percent": 20, "loss_percent": 4 },
    { "basal_area_m2_per_ha": 40, "growth_percent": 5, "loss_percent": 8 }
  ],
  "taper": [
    { "height_percent": 0, "diameter_percent": 108 },
    { "height_percent": 7, "diameter_percent": 92 },
    { "height_percent": 30, "diameter_percent": 76 },
    { "height_percent": 50, "diameter_percent": 60 },
    { "height_percent": 70, "diameter_percent": 38 }
  ],
  "prices": [
    { "name": "pole", "min_diameter_cm": 7, "lengths_m": [2, 3], "rupiah_per_m3": 400000 },
    { "name": "A1", "min_diameter_cm": 13, "lengths_m": [1.5, 2], "rupiah_per_m3": 1100000 },
    { "name": "A2", "min_diameter_cm": 21, "lengths_m": [2, 2.5], "rupiah_per_m3": 2600000 },
    { "name": "A3", "min_diameter_cm": 30, "lengths_m": [2, 2.5, 3], "rupiah_per_m3": 4800000 }
  ],
  "thinning": { "max_percent": 25 }
}
