expect request_in("Dig up another!") == :dig(none)
expect request_in("dig Tuesday") == :dig(:tuesday)
expect request_in("why 3?") == :why(:number(3))
expect request_in(each("challenge 3", "3", "number 3 is wrong")) == :challenge(:number(3))
expect request_in("I didn't eat any fish") == :challenge(:food(:fish))
expect request_in("I never went to the swamp") == :challenge(:place(:swamp))
expect request_in("why a1") == :why(:scrap(Label { fossil: 0, scrap: 0 }))
expect request_in("challenge") == :challenge(none)
expect request_in(each("trace B2", "b2")) == :trace(Label { fossil: 1, scrap: 1 })
expect request_in(each("trace", "trace B0", "trace Z1", "trace é1")) == :trace(none)
expect request_in("reveal") == :finish
expect request_in("eat fish") == :unclear
