{"title":"Should school start later?","reteach_at":"third","counting":"latest","categories":[{"id":0,"name":"Thesis","worth":10.00,"color":"violet"},{"id":1,"name":"Evidence","worth":15.00,"color":"blue"},{"id":2,"name":"Organization","worth":10.00,"color":"orange"},{"id":3,"name":"Style","worth":8.00,"color":"pink"},{"id":4,"name":"Conventions","worth":7.00,"color":"yellow"}],"bank":[{"id":5,"category":0,"kind":"mistake","title":"Thesis takes no side","advice":"Say what you believe in one sentence that a reader could disagree with.","effect":{"points":4.00,"cap":4.00}},{"id":6,"category":0,"kind":"mistake","title":"Drifts from the thesis","advice":"Ask how this helps to prove your thesis. If it doesn't, cut it.","effect":{"points":1.50,"cap":4.50}},{"id":7,"category":0,"kind":"praise","title":"Clear, arguable claim","advice":"I know exactly what you're arguing, and why it matters.","effect":{"points":0.00,"cap":0.00}},{"id":8,"category":1,"kind":"mistake","title":"Claim needs evidence","advice":"How do you know? Back this up with a fact, an example or a quotation.","effect":{"points":2.00,"cap":6.00}},{"id":9,"category":1,"kind":"mistake","title":"Quote isn't explained","advice":"After a quotation, add a sentence of your own that says what it proves.","effect":{"points":1.50,"cap":4.50}},{"id":10,"category":1,"kind":"mistake","title":"Missing citation","advice":"Name the source, so that a reader could find it.","effect":{"points":1.00,"cap":3.00}},{"id":11,"category":1,"kind":"praise","title":"Well-chosen evidence","advice":"This is specific, and it proves just the point that you need.","effect":{"points":1.00,"cap":2.00}},{"id":12,"category":2,"kind":"mistake","title":"Abrupt transition","advice":"Open the paragraph by linking its idea to the one before.","effect":{"points":1.00,"cap":3.00}},{"id":13,"category":2,"kind":"mistake","title":"Conclusion only repeats","advice":"End by answering “so what?” instead of listing your points again.","effect":{"points":2.50,"cap":2.50}},{"id":14,"category":2,"kind":"praise","title":"Answers the other side","advice":"Taking an objection seriously makes your own case stronger.","effect":{"points":1.00,"cap":1.00}},{"id":15,"category":3,"kind":"mistake","title":"Vague wording","advice":"Replace words like “things” and “a lot” with exactly what you mean.","effect":{"points":0.50,"cap":2.00}},{"id":16,"category":3,"kind":"mistake","title":"Too informal","advice":"Write for a reader you haven't met. Leave out slang and chat.","effect":{"points":0.50,"cap":2.00}},{"id":17,"category":3,"kind":"praise","title":"Vivid phrasing","advice":"I can picture this. Keep writing sentences like it.","effect":{"points":0.50,"cap":1.00}},{"id":18,"category":4,"kind":"mistake","title":"Comma splice","advice":"A comma can't join two sentences. Use a period, or add “and”, “but” or “so”.","effect":{"points":1.00,"cap":3.00}},{"id":19,"category":4,"kind":"mistake","title":"Sentence fragment","advice":"This can't stand alone. Join it to the sentence next to it.","effect":{"points":1.00,"cap":3.00}},{"id":20,"category":4,"kind":"mistake","title":"Spelling or wrong word","advice":"Check this word. Reading your draft aloud, slowly, will catch most of these.","effect":{"points":0.50,"cap":2.00}}],"essays":[{"id":21,"student":"Maya Okafor","text":"At 6:40 every morning, my bus is a dark aquarium of sleeping faces. Nobody talks and nobody studies. Our district should move the first bell to 8:30, because rested students learn more and arrive more safely.\nTeenagers are not lazy, their bodies simply run on a later clock. The American Academy of Pediatrics has recommended since 2014 that high schools start no earlier than 8:30. When Seattle delayed its start by nearly an hour, students slept 34 minutes longer each night. Their grades went up, they were less sleepy in class too.\nDriving is dangerous. Most accidents near our school are caused by tired students. My brother drives to school, he once fell asleep at a red light on Alder Street. A later bell would prevent a lot of bad things.\nSome parents worry that practices would end after dark. That is a fair concern, our field already has lights. We have built the school day around the bus schedule, it is time to build it around the people on the bus.","marks":[{"comment":17,"passage":{"start":33,"end":66},"note":""},{"comment":7,"passage":{"start":101,"end":208},"note":""},{"comment":18,"passage":{"start":223,"end":245},"note":""},{"comment":11,"passage":{"start":383,"end":477},"note":""},{"comment":18,"passage":{"start":491,"end":504},"note":""},{"comment":12,"passage":{"start":536,"end":557},"note":""},{"comment":8,"passage":{"start":558,"end":618},"note":""},{"comment":18,"passage":{"start":637,"end":650},"note":""},{"comment":15,"passage":{"start":727,"end":746},"note":""},{"comment":18,"passage":{"start":814,"end":837},"note":""},{"comment":18,"passage":{"start":898,"end":914},"note":""}],"closing_note":"Your opening image is the best in the class, Maya. Tame those commas and this is ready for the school board.","is_done":true},{"id":22,"student":"Daniel Reyes","text":"There are many opinions about when school should start, and both sides have good points. In this essay I will talk about some of the stuff people say.\nEveryone does worse in first period. One doctor said, “Sleep is not a luxury for the adolescent brain.” Students come in and put there heads down on the desk. Which is bad for learning.\nThe cafeteria should also serve a better breakfast, because the waffles are always frozen in the middle. Some students have jobs after school, they might loose hours if the day ended later.\nIn conclusion, there are many opinions about when school should start.","marks":[{"comment":5,"passage":{"start":0,"end":88},"note":""},{"comment":15,"passage":{"start":121,"end":138},"note":""},{"comment":8,"passage":{"start":151,"end":187},"note":""},{"comment":9,"passage":{"start":205,"end":258},"note":""},{"comment":20,"passage":{"start":284,"end":289},"note":""},{"comment":19,"passage":{"start":314,"end":340},"note":""},{"comment":6,"passage":{"start":341,"end":445},"note":""},{"comment":18,"passage":{"start":470,"end":488},"note":""},{"comment":20,"passage":{"start":495,"end":500},"note":""},{"comment":13,"passage":{"start":531,"end":601},"note":""}],"closing_note":"You've noticed real problems, Daniel. Now pick a side.","is_done":true},{"id":23,"student":"Priya Raman","text":"A later bell sounds like a gift, but someone has to pay for it. Our school should keep its 7:30 start until it can protect the families who depend on it.\nIn a survey I gave to 112 sophomores, 41 said that they collect a younger sibling at three o'clock. If we are still in class at that hour, those families must find care somewhere else. After-school programs cost about $300 a month. For some of my classmates, that is the grocery budget.\nSupporters are right that teenagers need more sleep, and the research is hard to argue with. But a bell is not the only thing keeping us awake, three hours of homework does that too. Trimming it would cost nothing.\nBefore the district moves the morning, it should ask who will be left waiting in the afternoon.","marks":[{"comment":7,"passage":{"start":64,"end":153},"note":""},{"comment":11,"passage":{"start":154,"end":253},"note":""},{"comment":10,"passage":{"start":339,"end":385},"note":""},{"comment":14,"passage":{"start":441,"end":533},"note":""},{"comment":18,"passage":{"start":575,"end":590},"note":""}],"closing_note":"Running your own survey was a wonderful idea.","is_done":true},{"id":24,"student":"Tyler Brandt","text":"Let's be real, 7:30 is way too early. School should start at nine because students would be healthier and happier.\nKids who sleep more never get sick. They also get much better test scores. Sleep effects your mood and you're memory. Especially in the winter. It is definately harder to wake up then, it is still dark outside.\nTeachers drink coffee. All of them would rather start later too. Because they are tired like us. The school would even save money. Its a no-brainer for the principle.\nSo school should start at nine because students would be healthier and happier.","marks":[{"comment":16,"passage":{"start":0,"end":14},"note":""},{"comment":16,"passage":{"start":23,"end":36},"note":""},{"comment":8,"passage":{"start":115,"end":150},"note":""},{"comment":8,"passage":{"start":151,"end":189},"note":""},{"comment":20,"passage":{"start":196,"end":203},"note":""},{"comment":20,"passage":{"start":218,"end":224},"note":""},{"comment":19,"passage":{"start":233,"end":258},"note":""},{"comment":20,"passage":{"start":265,"end":275},"note":""},{"comment":18,"passage":{"start":286,"end":302},"note":""},{"comment":12,"passage":{"start":326,"end":348},"note":""},{"comment":8,"passage":{"start":349,"end":390},"note":""},{"comment":19,"passage":{"start":391,"end":422},"note":""},{"comment":8,"passage":{"start":423,"end":456},"note":""},{"comment":20,"passage":{"start":457,"end":460},"note":""},{"comment":16,"passage":{"start":463,"end":473},"note":""},{"comment":20,"passage":{"start":482,"end":491},"note":""},{"comment":13,"passage":{"start":493,"end":572},"note":""}],"closing_note":"Your voice comes through, Tyler. Let's find some sources together on Tuesday.","is_done":true},{"id":25,"student":"Hana Sato","text":"My grandmother says that the morning has gold in its mouth. She has never sat through chemistry at 7:30. Schools should let students choose between an early and a late schedule, because no single bell suits everyone.\nAbout seven in ten high school students sleep less than eight hours. A counselor at our school told me, “By Thursday, they're running on fumes.” Athletes and students with jobs would still pick the early day, everyone else could sleep.\nTwo schedules would be hard to organize. But colleges do it every day, and it would make the halls less crowded and things like that.\nChoosing our own hours would also teach us something that no class does: how to run our own lives.","marks":[{"comment":10,"passage":{"start":217,"end":285},"note":""},{"comment":9,"passage":{"start":321,"end":365},"note":""}],"closing_note":"","is_done":false},{"id":26,"student":"Omar Haddad","text":"Every morning I set four alarms, and every morning I sleep through three. School should start later because the current schedule punishes students for there biology.\nScientists have found that teenagers do not get sleepy until about eleven at night. We need nine hours, we get six or seven. “Chronic sleep loss has become the norm.” This is why so many people are late.\nBuses are expensive. The district could swap our start time with the elementary schools, little kids wake up early anyway. Which would cost nothing.\nTo sum up, school should start later because of biology, lateness and buses.","marks":[],"closing_note":"","is_done":false},{"id":27,"student":"Lucía Fernández","text":"On my family's farm, 7:30 is practically lunch. I understand why my friends want to sleep in, but moving the bell would only move the problem.\nIf school started an hour later, everybody would just stay up an hour later. The real issue is phones, most of my friends are still scrolling at one in the morning. No schedule can fix that kind of thing.\nEarly mornings also prepare us for work. Nurses, bakers and builders all start before sunrise. Like it or not.\nThe hour we are looking for is not hiding in the morning. We are giving it away every night.","marks":[],"closing_note":"","is_done":false}],"next_id":28}