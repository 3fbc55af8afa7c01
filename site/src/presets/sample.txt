Maya Okafor
At 6:40 every morning, my bus is [a dark aquarium of sleeping faces|Vivid phrasing]. Nobody talks and nobody studies. [Our district should move the first bell to 8:30, because rested students learn more and arrive more safely.|Clear, arguable claim]
Teenagers are [not lazy, their bodies|Comma splice] simply run on a later clock. The American Academy of Pediatrics has recommended since 2014 that high schools start no earlier than 8:30. [When Seattle delayed its start by nearly an hour, students slept 34 minutes longer each night.|Well-chosen evidence] Their grades [went up, they|Comma splice] were less sleepy in class too.
[Driving is dangerous.|Abrupt transition] [Most accidents near our school are caused by tired students.|Claim needs evidence] My brother drives [to school, he|Comma splice] once fell asleep at a red light on Alder Street. A later bell would prevent [a lot of bad things|Vague wording].
Some parents worry that practices would end after dark. That is a [fair concern, our field|Comma splice] already has lights. We have built the school day around the [bus schedule, it|Comma splice] is time to build it around the people on the bus.
---
Daniel Reyes
[There are many opinions about when school should start, and both sides have good points.|Thesis takes no side] In this essay I will talk about [some of the stuff|Vague wording] people say.
[Everyone does worse in first period.|Claim needs evidence] One doctor said, [“Sleep is not a luxury for the adolescent brain.”|Quote isn't explained] Students come in and put [there|Spelling or wrong word] heads down on the desk. [Which is bad for learning.|Sentence fragment]
[The cafeteria should also serve a better breakfast, because the waffles are always frozen in the middle.|Drifts from the thesis] Some students have jobs [after school, they|Comma splice] might [loose|Spelling or wrong word] hours if the day ended later.
[In conclusion, there are many opinions about when school should start.|Conclusion only repeats]
---
Priya Raman
A later bell sounds like a gift, but someone has to pay for it. [Our school should keep its 7:30 start until it can protect the families who depend on it.|Clear, arguable claim]
[In a survey I gave to 112 sophomores, 41 said that they collect a younger sibling at three o'clock.|Well-chosen evidence] If we are still in class at that hour, those families must find care somewhere else. [After-school programs cost about $300 a month.|Missing citation] For some of my classmates, that is the grocery budget.
[Supporters are right that teenagers need more sleep, and the research is hard to argue with.|Answers the other side] But a bell is not the only thing keeping [us awake, three|Comma splice] hours of homework does that too. Trimming it would cost nothing.
Before the district moves the morning, it should ask who will be left waiting in the afternoon.
---
Tyler Brandt
[Let's be real,|Too informal] 7:30 is [way too early|Too informal]. School should start at nine because students would be healthier and happier.
[Kids who sleep more never get sick.|Claim needs evidence] [They also get much better test scores.|Claim needs evidence] Sleep [effects|Spelling or wrong word] your mood and [you're|Spelling or wrong word] memory. [Especially in the winter.|Sentence fragment] It is [definately|Spelling or wrong word] harder to [wake up then, it|Comma splice] is still dark outside.
[Teachers drink coffee.|Abrupt transition] [All of them would rather start later too.|Claim needs evidence] [Because they are tired like us.|Sentence fragment] [The school would even save money.|Claim needs evidence] [Its|Spelling or wrong word] a [no-brainer|Too informal] for the [principle|Spelling or wrong word].
[So school should start at nine because students would be healthier and happier.|Conclusion only repeats]
---
Hana Sato
My grandmother says that the morning has gold in its mouth. She has never sat through chemistry at 7:30. Schools should let students choose between an early and a late schedule, because no single bell suits everyone.
[About seven in ten high school students sleep less than eight hours.|Missing citation] A counselor at our school told me, [“By Thursday, they're running on fumes.”|Quote isn't explained] Athletes and students with jobs would still pick the early day, everyone else could sleep.
Two schedules would be hard to organize. But colleges do it every day, and it would make the halls less crowded and things like that.
Choosing our own hours would also teach us something that no class does: how to run our own lives.
---
Omar Haddad
Every morning I set four alarms, and every morning I sleep through three. School should start later because the current schedule punishes students for there biology.
Scientists have found that teenagers do not get sleepy until about eleven at night. We need nine hours, we get six or seven. “Chronic sleep loss has become the norm.” This is why so many people are late.
Buses are expensive. The district could swap our start time with the elementary schools, little kids wake up early anyway. Which would cost nothing.
To sum up, school should start later because of biology, lateness and buses.
---
Lucía Fernández
On my family's farm, 7:30 is practically lunch. I understand why my friends want to sleep in, but moving the bell would only move the problem.
If school started an hour later, everybody would just stay up an hour later. The real issue is phones, most of my friends are still scrolling at one in the morning. No schedule can fix that kind of thing.
Early mornings also prepare us for work. Nurses, bakers and builders all start before sunrise. Like it or not.
The hour we are looking for is not hiding in the morning. We are giving it away every night.
