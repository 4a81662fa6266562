{"last_played":12,"games":[[12,{"dots":[[0,4,null,null],[null,null,null,null],[1,2,3,5],[null,null,null,null],[null,null,null,null],[null,null,null,null],[null,null,null,null],[null,null,null,null],[6,null,null,null]],"spent":[true,false,false],"notes":{"labels":[null,null,null,null,null,null,null,"echo"],"crosses":[[false,false,false,false,false,false,false,false],[false,false,false,false,false,false,false,false],[false,false,false,false,false,false,false,false],[false,false,false,false,false,false,false,false],[false,false,false,false,false,false,false,false],[false,true,true,false,true,false,true,false],[false,false,false,false,false,false,false,false],[false,false,false,false,false,false,false,false]]},"was_helped":true,"is_over":false}]]}
