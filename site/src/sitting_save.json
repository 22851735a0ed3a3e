{"roll":{"level":1,"samples":[
{"pattern":"bulbul_chashm","dye":"indigo","grade":1,"draft":{"shafts":4,"threading":[0,1,2,3,2,1,0,1,2,3,2,1,0,1,2,3,2,1,0,1,2,3,2,1,0],"lifts":"BQoDBgwGAwkDBgwGAwoF"},"fault":{"broken_end":[18,3]}},
{"pattern":"chevron","dye":"henna","grade":1,"draft":{"shafts":5,"threading":[0,1,2,3,2,1,0,1,2,3,2,1,0,1,2,3,2,1,0,1,2,3,2,1,0],"lifts":"BQoJAwYMCQMGDAkDBgoF"}},
{"pattern":"basket","dye":"mulberry","grade":1,"draft":{"shafts":5,"threading":[0,1,2,3,0,1,2,3,0,1,2,3,0,1,2,3,0,1,2,3,0,1,2,3,0],"lifts":"BQoMAwMMDAMDDAwDAwoF"},"fault":{"misdraw":[5,0]}},
{"pattern":"twill","dye":"madder","grade":1,"draft":{"shafts":4,"threading":[0,1,2,3,0,1,2,3,0,1,2,3,0,1,2,3,0,1,2,3,0,1,2,3,0],"lifts":"BQoJAwYMCQMGDAkDBgoF"}},
{"pattern":"herringbone","dye":"peacock","grade":1,"draft":{"shafts":4,"threading":[1,0,3,2,0,1,2,3,1,0,3,2,0,1,2,3,1,0,3,2,0,1,2,3,1],"lifts":"BQoJAwYMCQMGDAkDBgoF"},"fault":{"missed_pick":10}},
{"pattern":"diamond","dye":"indigo","grade":1,"draft":{"shafts":7,"threading":[2,1,0,1,2,3,4,5,4,3,2,1,0,1,2,3,4,5,4,3,2,1,0,1,2],"lifts":"FSoxOBwOByMHDhw4MSoV"},"fault":{"broken_end":[6,7]}},
{"pattern":"bulbul_chashm","dye":"henna","grade":1,"draft":{"shafts":4,"threading":[0,1,2,3,2,1,0,1,2,3,2,1,0,1,2,3,2,1,0,1,2,3,2,1,0],"lifts":"BQoDBgwGAwkDBgwGAwoF"}}],"answers":[]},"record":{"counts":[]},"standing":{"sitting":{"level":1,"questions":[
{"sample":{"pattern":"twill","dye":"madder","grade":1,"draft":{"shafts":4,"threading":[0,1,2,3,0,1,2,3,0,1,2,3,0,1,2,3,0,1,2,3,0,1,2,3,0],"lifts":"BQoJAwYMCQMGDAkDBgoF"},"fault":{"missed_pick":0}},"answer":"pass"},
{"sample":{"pattern":"diamond","dye":"indigo","grade":1,"draft":{"shafts":7,"threading":[2,1,0,1,2,3,4,5,4,3,2,1,0,1,2,3,4,5,4,3,2,1,0,1,2],"lifts":"FSoxOBwOByMHDhw4MSoV"},"fault":{"missed_pick":1}},"answer":{"reject":{"cause":"broken_end","mark":{"end":12,"pick":7}}}},
{"sample":{"pattern":"basket","dye":"peacock","grade":1,"draft":{"shafts":5,"threading":[0,1,2,3,0,1,2,3,0,1,2,3,0,1,2,3,0,1,2,3,0,1,2,3,0],"lifts":"BQoMAwMMDAMDDAwDAwoF"},"fault":{"missed_pick":2}},"answer":"pass"},
{"sample":{"pattern":"bulbul_chashm","dye":"henna","grade":1,"draft":{"shafts":4,"threading":[0,1,2,3,2,1,0,1,2,3,2,1,0,1,2,3,2,1,0,1,2,3,2,1,0],"lifts":"BQoDBgwGAwkDBgwGAwoF"},"fault":{"missed_pick":3}}},
{"sample":{"pattern":"chevron","dye":"mulberry","grade":1,"draft":{"shafts":5,"threading":[0,1,2,3,2,1,0,1,2,3,2,1,0,1,2,3,2,1,0,1,2,3,2,1,0],"lifts":"BQoJAwYMCQMGDAkDBgoF"},"fault":{"misdraw":[14,0]}}},
{"sample":{"pattern":"herringbone","dye":"madder","grade":1,"draft":{"shafts":4,"threading":[1,0,3,2,0,1,2,3,1,0,3,2,0,1,2,3,1,0,3,2,0,1,2,3,1],"lifts":"BQoJAwYMCQMGDAkDBgoF"}}},
{"sample":{"pattern":"twill","dye":"indigo","grade":1,"draft":{"shafts":4,"threading":[0,1,2,3,0,1,2,3,0,1,2,3,0,1,2,3,0,1,2,3,0,1,2,3,0],"lifts":"BQoJAwYMCQMGDAkDBgoF"},"fault":{"misdraw":[11,2]}}},
{"sample":{"pattern":"diamond","dye":"peacock","grade":1,"draft":{"shafts":7,"threading":[2,1,0,1,2,3,4,5,4,3,2,1,0,1,2,3,4,5,4,3,2,1,0,1,2],"lifts":"FSoxOBwOByMHDhw4MSoV"},"fault":{"missed_pick":9}}},
{"sample":{"pattern":"basket","dye":"henna","grade":1,"draft":{"shafts":5,"threading":[0,1,2,3,0,1,2,3,0,1,2,3,0,1,2,3,0,1,2,3,0,1,2,3,0],"lifts":"BQoMAwMMDAMDDAwDAwoF"}}},
{"sample":{"pattern":"bulbul_chashm","dye":"mulberry","grade":1,"draft":{"shafts":4,"threading":[0,1,2,3,2,1,0,1,2,3,2,1,0,1,2,3,2,1,0,1,2,3,2,1,0],"lifts":"BQoDBgwGAwkDBgwGAwoF"}}},
{"sample":{"pattern":"chevron","dye":"madder","grade":1,"draft":{"shafts":5,"threading":[0,1,2,3,2,1,0,1,2,3,2,1,0,1,2,3,2,1,0,1,2,3,2,1,0],"lifts":"BQoJAwYMCQMGDAkDBgoF"},"fault":{"broken_end":[16,7]}}},
{"sample":{"pattern":"herringbone","dye":"indigo","grade":1,"draft":{"shafts":4,"threading":[1,0,3,2,0,1,2,3,1,0,3,2,0,1,2,3,1,0,3,2,0,1,2,3,1],"lifts":"BQoJAwYMCQMGDAkDBgoF"},"fault":{"misdraw":[7,0]}}},
{"sample":{"pattern":"twill","dye":"peacock","grade":1,"draft":{"shafts":4,"threading":[0,1,2,3,0,1,2,3,0,1,2,3,0,1,2,3,0,1,2,3,0,1,2,3,0],"lifts":"BQoJAwYMCQMGDAkDBgoF"},"fault":{"broken_end":[21,7]}}},
{"sample":{"pattern":"diamond","dye":"henna","grade":1,"draft":{"shafts":7,"threading":[2,1,0,1,2,3,4,5,4,3,2,1,0,1,2,3,4,5,4,3,2,1,0,1,2],"lifts":"FSoxOBwOByMHDhw4MSoV"}}},
{"sample":{"pattern":"basket","dye":"mulberry","grade":1,"draft":{"shafts":5,"threading":[0,1,2,3,0,1,2,3,0,1,2,3,0,1,2,3,0,1,2,3,0,1,2,3,0],"lifts":"BQoMAwMMDAMDDAwDAwoF"},"fault":{"misdraw":[9,2]}}},
{"sample":{"pattern":"bulbul_chashm","dye":"madder","grade":1,"draft":{"shafts":4,"threading":[0,1,2,3,2,1,0,1,2,3,2,1,0,1,2,3,2,1,0,1,2,3,2,1,0],"lifts":"BQoDBgwGAwkDBgwGAwoF"}}},
{"sample":{"pattern":"chevron","dye":"indigo","grade":1,"draft":{"shafts":5,"threading":[0,1,2,3,2,1,0,1,2,3,2,1,0,1,2,3,2,1,0,1,2,3,2,1,0],"lifts":"BQoJAwYMCQMGDAkDBgoF"},"fault":{"broken_end":[10,3]}}},
{"sample":{"pattern":"herringbone","dye":"peacock","grade":1,"draft":{"shafts":4,"threading":[1,0,3,2,0,1,2,3,1,0,3,2,0,1,2,3,1,0,3,2,0,1,2,3,1],"lifts":"BQoJAwYMCQMGDAkDBgoF"},"fault":{"broken_end":[18,0]}}},
{"sample":{"pattern":"twill","dye":"henna","grade":1,"draft":{"shafts":4,"threading":[0,1,2,3,0,1,2,3,0,1,2,3,0,1,2,3,0,1,2,3,0,1,2,3,0],"lifts":"BQoJAwYMCQMGDAkDBgoF"},"fault":{"misdraw":[18,3]}}},
{"sample":{"pattern":"diamond","dye":"mulberry","grade":1,"draft":{"shafts":7,"threading":[2,1,0,1,2,3,4,5,4,3,2,1,0,1,2,3,4,5,4,3,2,1,0,1,2],"lifts":"FSoxOBwOByMHDhw4MSoV"},"fault":{"broken_end":[6,3]}}}]}},"results":[]}
