expect listed([], "or") == ""
expect listed(["Nana"], "or") == "Nana"
expect listed(["Nana", "Leyla", "Davit"], "or") == "Nana, Leyla or Davit"
