date,person,project,task,amount,reason
2026-03-03,Bo,Atlas,modeling,175,rebuilt the model after a mistake
