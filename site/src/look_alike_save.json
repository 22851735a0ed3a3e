{"roll":{"level":2,"samples":[
{"pattern":"honeycomb","dye":"mulberry","grade":2,"draft":{"shafts":5,"threading":[1,2,3,4,3,2,1,0,1,2,3,4,3,2,1,0,1,2,3,4,3,2,1,0,1,2,3,4,3,2],"lifts":"FQoCBQsXCwUCAQIFCxcLBRUK"},"fault":{"broken_end":[0,9]}},
{"pattern":"bulbul_chashm","dye":"madder","grade":2,"draft":{"shafts":4,"threading":[3,2,1,0,1,2,3,2,1,0,1,2,3,2,1,0,1,2,3,2,1,0,1,2,3,2,1,0,1,2],"lifts":"BQoDCQMGDAYDCQMGDAYDCQUK"}},
{"pattern":"chevron","dye":"indigo","grade":2,"draft":{"shafts":5,"threading":[3,2,1,0,1,2,3,2,1,0,1,2,3,2,1,0,1,2,3,2,1,0,1,2,3,2,1,0,1,2],"lifts":"BQoGDAkDBgwJAwYMCQMGDAUK"},"fault":{"misdraw":[21,2]}},
{"pattern":"diamond","dye":"henna","grade":2,"draft":{"shafts":7,"threading":[5,4,3,2,1,0,1,2,3,4,5,4,3,2,1,0,1,2,3,4,5,4,3,2,1,0,1,2,3,4],"lifts":"FSocODE4HA4HIwcOHDgxOBUq"},"fault":{"misdraw":[15,5]}},
{"pattern":"basket","dye":"peacock","grade":2,"draft":{"shafts":5,"threading":[1,2,3,0,1,2,3,0,1,2,3,0,1,2,3,0,1,2,3,0,1,2,3,0,1,2,3,0,1,2],"lifts":"BQoDDAwDAwwMAwMMDAMDDAUK"},"fault":{"misdraw":[19,1]}},
{"pattern":"rosepath","dye":"mulberry","grade":2,"draft":{"shafts":5,"threading":[1,2,3,0,3,2,1,0,1,2,3,0,3,2,1,0,1,2,3,0,3,2,1,0,1,2,3,0,3,2],"lifts":"BQoGDAkDCQwGAwYMCQMJDAUK"}},
{"pattern":"twill","dye":"madder","grade":2,"draft":{"shafts":4,"threading":[1,2,3,0,1,2,3,0,1,2,3,0,1,2,3,0,1,2,3,0,1,2,3,0,1,2,3,0,1,2],"lifts":"BQoGDAkDBgwJAwYMCQMGDAUK"},"fault":{"missed_pick":17}},
{"pattern":"honeycomb","dye":"henna","grade":3,"draft":{"shafts":5,"threading":[1,0,1,2,3,4,3,2,1,0,1,2,3,4,3,2,1,0,1,2,3,4,3,2,1,0,1,2,3,4,3,2,1,0,1],"lifts":"FQoBAgULFwsFAgECBQsXCwUCAQoV"},"fault":{"broken_end":[18,5]}},
{"pattern":"chevron","dye":"peacock","grade":3,"draft":{"shafts":5,"threading":[1,2,3,2,1,0,1,2,3,2,1,0,1,2,3,2,1,0,1,2,3,2,1,0,1,2,3,2,1,0,1,2,3,2,1],"lifts":"BQoDBgwJAwYMCQMGDAkDBgwJAwoF"}},
{"pattern":"rosepath","dye":"madder","grade":3,"draft":{"shafts":5,"threading":[1,0,1,2,3,0,3,2,1,0,1,2,3,0,3,2,1,0,1,2,3,0,3,2,1,0,1,2,3,0,3,2,1,0,1],"lifts":"BQoDBgwJAwkMBgMGDAkDCQwGAwoF"},"fault":{"misdraw":[16,4]}}
],"answers":[
{"reject":{"cause":"broken_end","mark":{"end":0,"pick":0}}},
"pass",
{"reject":{"cause":"misdraw","mark":{"end":21,"pick":0}}},
{"reject":{"cause":"misdraw","mark":{"end":15,"pick":0}}},
{"reject":{"cause":"misdraw","mark":{"end":19,"pick":0}}},
"pass",
{"reject":{"cause":"missed_pick","mark":{"end":0,"pick":17}}},
{"reject":{"cause":"broken_end","mark":{"end":18,"pick":0}}},
"pass"
]},"record":{"counts":[[{"caught":"broken_end"},4],["passed",6],[{"wrong_cause":["misdraw","broken_end"]},1],[{"caught":"missed_pick"},2],[{"caught":"misdraw"},3]]}}
