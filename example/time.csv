date,person,project,task,minutes
2026-03-02,Ann,Atlas,site travel,120
2026-03-02,Ann,Atlas,interviews,50
2026-03-02,Ann,Atlas,interviews,65
2026-03-02,Bo,Atlas,interviews,170
2026-03-03,Bo,Atlas,modeling,455
