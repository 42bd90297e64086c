date,project,description,amount
2026-03-02,Atlas,Train to the depot,84.50
