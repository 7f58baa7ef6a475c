{
  "text": "TO LET: Newly built 3-bedroom flat in Ìkẹjà GRA, with borehole, prepaid meter and parking for two cars.\n₦2,500,000 a year. Call Adé on 0803 123 4567.",
  "regions": ["Greater Lagos", "Lagos", "Oyo"],
  "online": {
    "dates": ["2027-01-22", "2027-01-29"],
    "extras": {"photos": 4, "featured": true}
  },
  "print": {
    "column": "single",
    "dates": ["2027-01-22", "2027-01-29"],
    "extras": {"bold_words": 2}
  }
}
