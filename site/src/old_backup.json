{
"owners":[
{"id":1,"name":"North Sound Film Archive","contact":"In house"},
{"id":2,"name":"Meridian Newsreel Library","contact":"sales@meridian.example"},
{"id":3,"name":"Estate of Ingrid Halvorsen","contact":"liv@halvorsen.example"},
{"id":4,"name":"Coastal Television","contact":"rights@coastal.example"},
{"id":5,"name":"Skyline Aerial Surveys","contact":"office@skyline.example"}
],
"reels":[
{"id":1,"code":"R-101","title":"Harbor at dawn","length":15000,"owner":1},
{"id":2,"code":"R-114","title":"Interviews on the quay","length":16500,"owner":1},
{"id":3,"code":"N-2207","title":"The fleet sails","length":12000,"owner":2},
{"id":4,"code":"H-03","title":"Halvorsen home movies","length":9000,"owner":3},
{"id":5,"code":"C-58","title":"The great storm","length":7500,"owner":4},
{"id":6,"code":"A-12","title":"The coast from the air","length":10500,"owner":5}
],
"programs":[
{"id":1,"title":"Coastal News No. 212","year":1953,"length":5250,"passages":[{"id":0,"source":{"reel":3},"frames":{"from":1500,"to":4500}},{"id":1,"source":{"reel":5},"frames":{"from":750,"to":3000}}]},
{"id":2,"title":"Silver Harvest","year":1961,"length":9000,"passages":[{"id":0,"source":{"reel":1},"frames":{"from":0,"to":2250}},{"id":1,"source":{"program":1},"frames":{"from":1500,"to":4500}},{"id":2,"source":{"reel":4},"frames":{"from":500,"to":2750}},{"id":3,"source":{"reel":1},"frames":{"from":9000,"to":10500}}]},
{"id":3,"title":"The Herring Years","year":1974,"length":18000,"passages":[{"id":0,"source":{"reel":1},"frames":{"from":3000,"to":6000}},{"id":1,"source":{"reel":2},"frames":{"from":1500,"to":5250}},{"id":2,"source":{"program":2},"frames":{"from":3000,"to":6750}},{"id":3,"source":{"reel":6},"frames":{"from":4500,"to":6750}},{"id":4,"source":{"reel":2},"frames":{"from":12000,"to":15000}},{"id":5,"source":{"reel":6},"frames":{"from":7500,"to":9750}}]},
{"id":4,"title":"Voices of the Quay","year":1988,"length":9000,"passages":[{"id":0,"source":{"reel":2},"frames":{"from":6000,"to":12000}},{"id":1,"source":{"reel":6},"frames":{"from":750,"to":2250}},{"id":2,"source":{"reel":1},"frames":{"from":6000,"to":7500}}]},
{"id":5,"title":"A Century of the Coast","year":2003,"length":7500,"passages":[{"id":0,"source":{"program":3},"frames":{"from":5250,"to":8250}},{"id":1,"source":"unidentified","frames":{"from":0,"to":500}},{"id":2,"source":{"reel":6},"frames":{"from":7500,"to":10000}},{"id":3,"source":{"reel":3},"frames":{"from":7500,"to":9000}}]}
],
"licenses":[
{"id":1,"reference":"DEED-1","owner":1,"reel":1,"frames":{"from":0,"to":15000},"rights":{"territories":["united_states","canada","mexico","colombia","peru","brazil","chile","argentina","other_americas","united_kingdom","ireland","france","germany","netherlands","belgium","switzerland","austria","italy","spain","portugal","greece","norway","sweden","finland","denmark","poland","czechia","ukraine","other_europe","turkey","israel","emirates","other_middle_east","morocco","egypt","nigeria","kenya","south_africa","other_africa","china","south_korea","japan","india","singapore","indonesia","australia","new_zealand","other_asia_pacific"],"outlets":["streaming","television","cinema","home_video","festival","education"],"term":{"first":"1950-01-01"}},"note":""},
{"id":2,"reference":"DEED-2","owner":1,"reel":2,"frames":{"from":0,"to":16500},"rights":{"territories":["united_states","canada","mexico","colombia","peru","brazil","chile","argentina","other_americas","united_kingdom","ireland","france","germany","netherlands","belgium","switzerland","austria","italy","spain","portugal","greece","norway","sweden","finland","denmark","poland","czechia","ukraine","other_europe","turkey","israel","emirates","other_middle_east","morocco","egypt","nigeria","kenya","south_africa","other_africa","china","south_korea","japan","india","singapore","indonesia","australia","new_zealand","other_asia_pacific"],"outlets":["streaming","television","cinema","home_video","festival","education"],"term":{"first":"1973-01-01"}},"note":""},
{"id":3,"reference":"MER-0412","owner":2,"reel":3,"frames":{"from":0,"to":6000},"rights":{"territories":["united_states","canada","mexico","colombia","peru","brazil","chile","argentina","other_americas","united_kingdom","ireland","france","germany","netherlands","belgium","switzerland","austria","italy","spain","portugal","greece","norway","sweden","finland","denmark","poland","czechia","ukraine","other_europe","turkey","israel","emirates","other_middle_east","morocco","egypt","nigeria","kenya","south_africa","other_africa","china","south_korea","japan","india","singapore","indonesia","australia","new_zealand","other_asia_pacific"],"outlets":["television","cinema","festival","education"],"term":{"first":"1953-01-01"}},"note":""},
{"id":4,"reference":"MER-2291","owner":2,"reel":3,"frames":{"from":1500,"to":5250},"rights":{"territories":["united_kingdom","ireland","france","germany","netherlands","belgium","switzerland","austria","italy","spain","portugal","greece","norway","sweden","finland","denmark","poland","czechia","ukraine","other_europe","united_states","canada","japan","australia","new_zealand"],"outlets":["streaming"],"term":{"first":"2020-01-01","last":"2034-12-31"}},"note":""},
{"id":5,"reference":"CTV-77","owner":4,"reel":5,"frames":{"from":0,"to":7500},"rights":{"territories":["united_kingdom","ireland","france","germany","netherlands","belgium","switzerland","austria","italy","spain","portugal","greece","norway","sweden","finland","denmark","poland","czechia","ukraine","other_europe"],"outlets":["streaming","television","cinema","home_video","festival","education"],"term":{"first":"1998-01-01","last":"2040-12-31"}},"note":""},
{"id":6,"reference":"CTV-203","owner":4,"reel":5,"frames":{"from":0,"to":3000},"rights":{"territories":["united_states","canada","japan","australia","new_zealand"],"outlets":["streaming","television"],"term":{"first":"2022-01-01","last":"2028-12-31"}},"note":""},
{"id":7,"reference":"CTV-240","owner":4,"reel":5,"frames":{"from":0,"to":4500},"rights":{"territories":["united_states","canada","mexico","colombia","peru","brazil","chile","argentina","other_americas","united_kingdom","ireland","france","germany","netherlands","belgium","switzerland","austria","italy","spain","portugal","greece","norway","sweden","finland","denmark","poland","czechia","ukraine","other_europe","turkey","israel","emirates","other_middle_east","morocco","egypt","nigeria","kenya","south_africa","other_africa","china","south_korea","japan","india","singapore","indonesia","australia","new_zealand","other_asia_pacific"],"outlets":["festival","education"],"term":{"first":"2025-01-01","last":"2035-12-31"}},"note":""},
{"id":8,"reference":"HAL-1","owner":3,"reel":4,"frames":{"from":0,"to":1562},"rights":{"territories":["united_states","canada","mexico","colombia","peru","brazil","chile","argentina","other_americas","united_kingdom","ireland","france","germany","netherlands","belgium","switzerland","austria","italy","spain","portugal","greece","norway","sweden","finland","denmark","poland","czechia","ukraine","other_europe","turkey","israel","emirates","other_middle_east","morocco","egypt","nigeria","kenya","south_africa","other_africa","china","south_korea","japan","india","singapore","indonesia","australia","new_zealand","other_asia_pacific"],"outlets":["streaming","television","cinema","home_video","festival","education"],"term":{"first":"1974-01-01"}},"note":""},
{"id":9,"reference":"HAL-2","owner":3,"reel":4,"frames":{"from":1562,"to":4500},"rights":{"territories":["united_kingdom","ireland","germany","netherlands","norway","sweden","denmark","canada","australia","new_zealand"],"outlets":["streaming","television"],"term":{"first":"2019-01-01","last":"2032-12-31"}},"note":""},
{"id":10,"reference":"HAL-3","owner":3,"reel":4,"frames":{"from":0,"to":6000},"rights":{"territories":["united_states","canada","mexico","colombia","peru","brazil","chile","argentina","other_americas","united_kingdom","ireland","france","germany","netherlands","belgium","switzerland","austria","italy","spain","portugal","greece","norway","sweden","finland","denmark","poland","czechia","ukraine","other_europe","turkey","israel","emirates","other_middle_east","morocco","egypt","nigeria","kenya","south_africa","other_africa","china","south_korea","japan","india","singapore","indonesia","australia","new_zealand","other_asia_pacific"],"outlets":["festival","education"],"term":{"first":"2010-01-01","last":"2033-12-31"}},"note":""},
{"id":11,"reference":"SKY-19","owner":5,"reel":6,"frames":{"from":0,"to":10500},"rights":{"territories":["united_states","canada","mexico","colombia","peru","brazil","chile","argentina","other_americas","united_kingdom","ireland","france","germany","netherlands","belgium","switzerland","austria","italy","spain","portugal","greece","norway","sweden","finland","denmark","poland","czechia","ukraine","other_europe","turkey","israel","emirates","other_middle_east","morocco","egypt","nigeria","kenya","south_africa","other_africa","china","south_korea","japan","india","singapore","indonesia","australia","new_zealand","other_asia_pacific"],"outlets":["streaming","television","cinema","home_video","festival","education"],"term":{"first":"2005-01-01","last":"2027-12-31"}},"note":""},
{"id":12,"reference":"SKY-31","owner":5,"reel":6,"frames":{"from":0,"to":10500},"rights":{"territories":["other_europe"],"outlets":["streaming","television","cinema","home_video","festival","education"],"term":{"first":"2028-01-01","last":"2037-12-31"}},"note":""}
]
}
