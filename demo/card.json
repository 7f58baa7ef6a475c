{
  "coverage": {
    "areas": {
      "Lagos": {"online": 500, "print": 1000},
      "Ogun": {"online": 150, "print": 300},
      "Oyo": {"online": 200, "print": 400},
      "Osun": {"online": 100, "print": 200},
      "Ondo": {"online": 100, "print": 200},
      "Ekiti": {"online": 100, "print": 200},
      "Abuja": {"online": 400, "print": 800},
      "Kano": {"online": 250, "print": 500},
      "Rivers": {"online": 300, "print": 600}
    },
    "regions": {
      "Greater Lagos": ["Lagos", "Ogun"],
      "South West": ["Lagos", "Ogun", "Oyo", "Osun", "Ondo", "Ekiti"],
      "Big Cities": ["Lagos", "Oyo", "Abuja", "Kano", "Rivers"]
    }
  },
  "online": {
    "run_days": 7,
    "per_word": 25,
    "minimum_words": 10,
    "most_parts": 4,
    "extras": {"bold_word": 10, "photo": 150, "featured": 1500},
    "discounts": [{"from_run": 2, "percent": 15}]
  },
  "print": {
    "issue_day": "friday",
    "notice_days": 2,
    "columns": {
      "single": {"width": 15000, "per_line": 450, "minimum_lines": 3},
      "double": {"width": 31000, "per_line": 850, "minimum_lines": 2}
    },
    "short_line_percent": 30,
    "extras": {"bold_word": 50, "photo": 2500, "featured": 3000},
    "discounts": [{"from_run": 2, "percent": 10}, {"from_run": 4, "percent": 25}],
    "fonts": {
      "regular": {
        "space": 280,
        "widths": {
          "ijl'‘’|": 220,
          "ftI.,:;!/[]": 280,
          "r-()*\"“”": 340,
          "cksvxyzJƙƴ": 500,
          "abdeghnopquL0123456789?#$£€_–+=×ɓɗ": 560,
          "ABEFKPSTVXYZ&ƘƳ": 670,
          "wCDGHNOQRU₦ƁƊ": 740,
          "mM%": 850,
          "W@—…": 980
        }
      },
      "bold": {
        "space": 280,
        "widths": {
          "ijl'‘’|": 280,
          "ftI.,:;!/[]": 320,
          "r-()*\"“”": 400,
          "cksvxyzJƙƴ": 560,
          "abdeghnopquL0123456789?#$£€_–+=×ɓɗ": 600,
          "ABEFKPSTVXYZ&ƘƳ": 710,
          "wCDGHNOQRU₦ƁƊ": 780,
          "mM%": 890,
          "W@—…": 1000
        }
      }
    }
  }
}
