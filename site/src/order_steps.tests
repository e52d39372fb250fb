expect dialable("785-555-0142 (24 hours)") == "7855550142"
