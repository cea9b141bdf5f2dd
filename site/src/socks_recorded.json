{"setup":{"stet_version":2,"occasion":"Winter Social","budget":50.00,"kinds":[[1,{"name":"Tea","emoji":"🍵","per_bag":1}],[2,{"name":"Socks","emoji":"🧦","per_bag":1}],[3,{"name":"Puzzles","emoji":"🧩","per_bag":1}],[4,{"name":"Sweets","emoji":"🍬","per_bag":1}],[5,{"name":"Other treats","emoji":"🎁","per_bag":0}]],"gifts":[[1,{"name":"Earl Grey","kind":1,"value":4.50,"donated":4,"is_for_sale":true,"contains":["caffeine"]}],[2,{"name":"Chamomile","kind":1,"value":3.50,"donated":2,"is_for_sale":true,"contains":[]}],[3,{"name":"Wool socks","kind":2,"value":9.00,"donated":3,"is_for_sale":false,"contains":[]}],[4,{"name":"Slipper socks","kind":2,"value":5.00,"donated":3,"is_for_sale":true,"contains":[]}],[5,{"name":"Jigsaw","kind":3,"value":11.00,"donated":2,"is_for_sale":false,"contains":[]}],[6,{"name":"Crossword book","kind":3,"value":4.00,"donated":3,"is_for_sale":true,"contains":[]}],[7,{"name":"Word search","kind":3,"value":3.00,"donated":2,"is_for_sale":true,"contains":[]}],[8,{"name":"Peanut brittle","kind":4,"value":4.00,"donated":3,"is_for_sale":true,"contains":["sugar"]}],[9,{"name":"Shortbread","kind":4,"value":5.50,"donated":3,"is_for_sale":true,"contains":["sugar","gluten"]}],[10,{"name":"Sugar-free mints","kind":4,"value":2.00,"donated":1,"is_for_sale":true,"contains":[]}],[11,{"name":"Knitted scarf","kind":5,"value":12.00,"donated":1,"is_for_sale":false,"contains":["wool"]}],[12,{"name":"Lavender soap","kind":5,"value":3.50,"donated":3,"is_for_sale":true,"contains":["fragrance"]}],[13,{"name":"Note cards","kind":5,"value":2.50,"donated":1,"is_for_sale":true,"contains":[]}],[14,{"name":"Lip balm","kind":5,"value":1.50,"donated":0,"is_for_sale":true,"contains":[]}]],"people":[[1,{"name":"Ruth","declines":[{"word":"nuts"}]}],[2,{"name":"Walter","declines":[{"word":"sugar"}]}],[3,{"name":"Mei","declines":[]}],[4,{"name":"Harold","declines":[{"kind":3}]}],[5,{"name":"Dolores","declines":[{"word":"caffeine"},{"word":"wool"}]}],[6,{"name":"Amos","declines":[]}],[7,{"name":"Pearl","declines":[{"word":"fragrance"}]}],[8,{"name":"Ignacio","declines":[]}]],"receipts":[[1,{"gift":4,"count":2,"paid":12.98,"payer":"Joan"}]]},"layout":{"bags":[{"owner":1,"items":[{"gift":3,"is_pinned":false},{"gift":6,"is_pinned":false},{"gift":9,"is_pinned":false},{"gift":2,"is_pinned":false}],"to_buy":[{"gift":14,"is_pinned":false}],"is_packed":false},{"owner":2,"items":[{"gift":1,"is_pinned":false},{"gift":7,"is_pinned":false},{"gift":10,"is_pinned":false},{"gift":12,"is_pinned":false},{"gift":3,"is_pinned":false}],"to_buy":[{"gift":14,"is_pinned":false}],"is_packed":false},{"owner":3,"items":[{"gift":1,"is_pinned":false},{"gift":4,"is_pinned":false},{"gift":7,"is_pinned":false},{"gift":8,"is_pinned":false},{"gift":12,"is_pinned":false},{"gift":13,"is_pinned":false}],"to_buy":[],"is_packed":false},{"owner":4,"items":[{"gift":4,"is_pinned":false},{"gift":11,"is_pinned":false}],"to_buy":[{"gift":10,"is_pinned":false},{"gift":2,"is_pinned":false}],"is_packed":false},{"owner":5,"items":[{"gift":2,"is_pinned":false},{"gift":5,"is_pinned":false},{"gift":8,"is_pinned":false},{"gift":4,"is_pinned":false}],"to_buy":[],"is_packed":false},{"owner":6,"items":[{"gift":9,"is_pinned":false},{"gift":6,"is_pinned":false},{"gift":4,"is_pinned":false},{"gift":12,"is_pinned":false},{"gift":1,"is_pinned":false}],"to_buy":[],"is_packed":false},{"owner":7,"items":[{"gift":3,"is_pinned":false},{"gift":6,"is_pinned":false},{"gift":9,"is_pinned":false},{"gift":1,"is_pinned":false}],"to_buy":[],"is_packed":false},{"owner":8,"items":[{"gift":8,"is_pinned":false},{"gift":5,"is_pinned":false},{"gift":4,"is_pinned":false}],"to_buy":[{"gift":2,"is_pinned":false}],"is_packed":false}],"spare":[]}}
