date,person,project,task,minutes
2026-03-03,Bo,Atlas,modeling,480
2026-04-01,Ann,Atlas,interviews,60
2026-04-02,Bo,Atlas,modeling,120
2026-05-04,Bo,Atlas,modeling,60
