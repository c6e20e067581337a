# fuzzy

A Stet package for controllers that are written as overlapping rules, and tuned by feedback.
