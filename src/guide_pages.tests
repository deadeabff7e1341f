expect entry(Habit { gesture: :eyebrows, meaning: :holding_nothing })
  == "Ines, winter plumage. Raises her eyebrows early when holding nothing."
