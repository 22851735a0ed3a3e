{"roll":{"level":4,"samples":[
{"pattern":"lehria","dye":"indigo","grade":4,"draft":{"shafts":8,"threading":[6,5,4,3,2,1,0,1,2,3,4,5,6,7,6,5,4,3,2,1,0,1,2,3,4,5,6,7,6,5,4,3,2,1,0,1,2,3,4,5],"lifts":"VarJkydOnDly5MmTJ06cOXLkyZMnTlWq"}},
{"pattern":"chevron","dye":"mulberry","grade":4,"draft":{"shafts":5,"threading":[2,1,0,1,2,3,2,1,0,1,2,3,2,1,0,1,2,3,2,1,0,1,2,3,2,1,0,1,2,3,2,1,0,1,2,3,2,1,0,1],"lifts":"BQoMCQMGDAkDBgwJAwYMCQMGDAkDBgUK"},"fault":{"misdraw":[37,4]}},
{"pattern":"rosepath","dye":"madder","grade":4,"draft":{"shafts":5,"threading":[0,3,2,1,0,1,2,3,0,3,2,1,0,1,2,3,0,3,2,1,0,1,2,3,0,3,2,1,0,1,2,3,0,3,2,1,0,1,2,3],"lifts":"BQoMBgMGDAkDCQwGAwYMCQMJDAYDBgUK"},"fault":{"broken_end":[20,6]}},
{"pattern":"twill","dye":"peacock","grade":4,"draft":{"shafts":4,"threading":[0,1,2,3,0,1,2,3,0,1,2,3,0,1,2,3,0,1,2,3,0,1,2,3,0,1,2,3,0,1,2,3,0,1,2,3,0,1,2,3],"lifts":"BQoMCQMGDAkDBgwJAwYMCQMGDAkDBgUK"},"fault":{"misdraw":[12,2]}},
{"pattern":"bulbul_chashm","dye":"henna","grade":4,"draft":{"shafts":4,"threading":[2,1,0,1,2,3,2,1,0,1,2,3,2,1,0,1,2,3,2,1,0,1,2,3,2,1,0,1,2,3,2,1,0,1,2,3,2,1,0,1],"lifts":"BQoGDAYDCQMGDAYDCQMGDAYDCQMGDAUK"},"fault":{"misdraw":[7,3]}},
{"pattern":"honeycomb","dye":"indigo","grade":4,"draft":{"shafts":5,"threading":[4,3,2,1,0,1,2,3,4,3,2,1,0,1,2,3,4,3,2,1,0,1,2,3,4,3,2,1,0,1,2,3,4,3,2,1,0,1,2,3],"lifts":"FQoFAgECBQsXCwUCAQIFCxcLBQIBAhUK"}},
{"pattern":"herringbone","dye":"mulberry","grade":4,"draft":{"shafts":4,"threading":[1,0,3,2,0,1,2,3,1,0,3,2,0,1,2,3,1,0,3,2,0,1,2,3,1,0,3,2,0,1,2,3,1,0,3,2,0,1,2,3],"lifts":"BQoMCQMGDAkDBgwJAwYMCQMGDAkDBgUK"},"fault":{"missed_pick":11}},
{"pattern":"lehria","dye":"peacock","grade":5,"draft":{"shafts":8,"threading":[6,7,6,5,4,3,2,1,0,1,2,3,4,5,6,7,6,5,4,3,2,1,0,1,2,3,4,5,6,7,6,5,4,3,2,1,0,1,2,3,4,5,6,7,6],"lifts":"VarkyZMnTpw5cuTJkydOnDly5MmTJ06cOapV"},"fault":{"misdraw":[23,4]}},
{"pattern":"bulbul_chashm","dye":"madder","grade":5,"draft":{"shafts":4,"threading":[2,3,2,1,0,1,2,3,2,1,0,1,2,3,2,1,0,1,2,3,2,1,0,1,2,3,2,1,0,1,2,3,2,1,0,1,2,3,2,1,0,1,2,3,2],"lifts":"BQoDBgwGAwkDBgwGAwkDBgwGAwkDBgwGAwoF"}}
],"answers":["pass",{"reject":{"cause":"misdraw","mark":{"end":37,"pick":0}}},{"reject":{"cause":"broken_end","mark":{"end":20,"pick":0}}}]},
"record":{"counts":[[{"caught":"broken_end"},6],["passed",8],[{"caught":"misdraw"},6],[{"caught":"missed_pick"},3],[{"missed":"misdraw"},1]]}}
