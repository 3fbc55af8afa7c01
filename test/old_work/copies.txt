Should school start later?
Maya Okafor: 45 / 50

Your opening image is the best in the class, Maya. Tame those commas and this is ready for the school board.

FIX FIRST
1. Comma splice: −3 (5 × 1, capped at 3). A comma can't join two sentences. Use a period, or add “and”, “but” or “so”.
2. Claim needs evidence: −2 (once). How do you know? Back this up with a fact, an example or a quotation.
3. Abrupt transition: −1 (once). Open the paragraph by linking its idea to the one before.

WHAT'S WORKING
Clear, arguable claim: 0 (once). I know exactly what you're arguing, and why it matters.
Well-chosen evidence: +1 (once). This is specific, and it proves just the point that you need.
Vivid phrasing: +0.5 (once). I can picture this. Keep writing sentences like it.

FOR LATER
Vague wording: −0.5 (once). Replace words like “things” and “a lot” with exactly what you mean.

RUBRIC
Thesis: 10 / 10
Evidence: 14 / 15
Organization: 9 / 10
Style: 8 / 8
Conventions: 4 / 7

YOUR ESSAY
At 6:40 every morning, my bus is a dark aquarium of sleeping faces. [1] Nobody talks and nobody studies. Our district should move the first bell to 8:30, because rested students learn more and arrive more safely. [2]
Teenagers are not lazy, their bodies [3] simply run on a later clock. The American Academy of Pediatrics has recommended since 2014 that high schools start no earlier than 8:30. When Seattle delayed its start by nearly an hour, students slept 34 minutes longer each night. [4] Their grades went up, they [5] were less sleepy in class too.
Driving is dangerous. [6] Most accidents near our school are caused by tired students. [7] My brother drives to school, he [8] once fell asleep at a red light on Alder Street. A later bell would prevent a lot of bad things. [9]
Some parents worry that practices would end after dark. That is a fair concern, our field [10] already has lights. We have built the school day around the bus schedule, it [11] is time to build it around the people on the bus.

NOTES
[1] Vivid phrasing
[2] Clear, arguable claim
[3] Comma splice
[4] Well-chosen evidence
[5] Comma splice
[6] Abrupt transition
[7] Claim needs evidence
[8] Comma splice
[9] Vague wording
[10] Comma splice
[11] Comma splice
=====
Should school start later?
Daniel Reyes: 35 / 50

You've noticed real problems, Daniel. Now pick a side.

FIX FIRST
1. Thesis takes no side: −4 (once). Say what you believe in one sentence that a reader could disagree with.
2. Conclusion only repeats: −2.5 (once). End by answering “so what?” instead of listing your points again.
3. Claim needs evidence: −2 (once). How do you know? Back this up with a fact, an example or a quotation.

FOR LATER
Drifts from the thesis: −1.5 (once). Ask how this helps to prove your thesis. If it doesn't, cut it.
Quote isn't explained: −1.5 (once). After a quotation, add a sentence of your own that says what it proves.
Spelling or wrong word: −1 (2 × 0.5). Check this word. Reading your draft aloud, slowly, will catch most of these.
Comma splice: −1 (once). A comma can't join two sentences. Use a period, or add “and”, “but” or “so”.
Sentence fragment: −1 (once). This can't stand alone. Join it to the sentence next to it.
Vague wording: −0.5 (once). Replace words like “things” and “a lot” with exactly what you mean.

RUBRIC
Thesis: 4.5 / 10
Evidence: 11.5 / 15
Organization: 7.5 / 10
Style: 7.5 / 8
Conventions: 4 / 7

YOUR ESSAY
There are many opinions about when school should start, and both sides have good points. [1] In this essay I will talk about some of the stuff [2] people say.
Everyone does worse in first period. [3] One doctor said, “Sleep is not a luxury for the adolescent brain.” [4] Students come in and put there [5] heads down on the desk. Which is bad for learning. [6]
The cafeteria should also serve a better breakfast, because the waffles are always frozen in the middle. [7] Some students have jobs after school, they [8] might loose [9] hours if the day ended later.
In conclusion, there are many opinions about when school should start. [10]

NOTES
[1] Thesis takes no side
[2] Vague wording
[3] Claim needs evidence
[4] Quote isn't explained
[5] Spelling or wrong word
[6] Sentence fragment
[7] Drifts from the thesis
[8] Comma splice
[9] Spelling or wrong word
[10] Conclusion only repeats
=====
Should school start later?
Priya Raman: 49 / 50

Running your own survey was a wonderful idea.

FIX FIRST
1. Missing citation: −1 (once). Name the source, so that a reader could find it.
2. Comma splice: −1 (once). A comma can't join two sentences. Use a period, or add “and”, “but” or “so”.

WHAT'S WORKING
Clear, arguable claim: 0 (once). I know exactly what you're arguing, and why it matters.
Well-chosen evidence: +1 (once). This is specific, and it proves just the point that you need.
Answers the other side: 0 (once, with nothing left to win back). Taking an objection seriously makes your own case stronger.

RUBRIC
Thesis: 10 / 10
Evidence: 15 / 15
Organization: 10 / 10
Style: 8 / 8
Conventions: 6 / 7

YOUR ESSAY
A later bell sounds like a gift, but someone has to pay for it. Our school should keep its 7:30 start until it can protect the families who depend on it. [1]
In a survey I gave to 112 sophomores, 41 said that they collect a younger sibling at three o'clock. [2] If we are still in class at that hour, those families must find care somewhere else. After-school programs cost about $300 a month. [3] For some of my classmates, that is the grocery budget.
Supporters are right that teenagers need more sleep, and the research is hard to argue with. [4] But a bell is not the only thing keeping us awake, three [5] hours of homework does that too. Trimming it would cost nothing.
Before the district moves the morning, it should ask who will be left waiting in the afternoon.

NOTES
[1] Clear, arguable claim
[2] Well-chosen evidence
[3] Missing citation
[4] Answers the other side
[5] Comma splice
=====
Should school start later?
Tyler Brandt: 34 / 50

Your voice comes through, Tyler. Let's find some sources together on Tuesday.

FIX FIRST
1. Claim needs evidence: −6 (4 × 2, capped at 6). How do you know? Back this up with a fact, an example or a quotation.
2. Conclusion only repeats: −2.5 (once). End by answering “so what?” instead of listing your points again.
3. Spelling or wrong word: −2 (5 × 0.5, capped at 2). Check this word. Reading your draft aloud, slowly, will catch most of these.

FOR LATER
Sentence fragment: −2 (2 × 1). This can't stand alone. Join it to the sentence next to it.
Too informal: −1.5 (3 × 0.5). Write for a reader you haven't met. Leave out slang and chat.
Abrupt transition: −1 (once). Open the paragraph by linking its idea to the one before.
Comma splice: −1 (once). A comma can't join two sentences. Use a period, or add “and”, “but” or “so”.

RUBRIC
Thesis: 10 / 10
Evidence: 9 / 15
Organization: 6.5 / 10
Style: 6.5 / 8
Conventions: 2 / 7

YOUR ESSAY
Let's be real, [1] 7:30 is way too early. [2] School should start at nine because students would be healthier and happier.
Kids who sleep more never get sick. [3] They also get much better test scores. [4] Sleep effects [5] your mood and you're [6] memory. Especially in the winter. [7] It is definately [8] harder to wake up then, it [9] is still dark outside.
Teachers drink coffee. [10] All of them would rather start later too. [11] Because they are tired like us. [12] The school would even save money. [13] Its [14] a no-brainer [15] for the principle. [16]
So school should start at nine because students would be healthier and happier. [17]

NOTES
[1] Too informal
[2] Too informal
[3] Claim needs evidence
[4] Claim needs evidence
[5] Spelling or wrong word
[6] Spelling or wrong word
[7] Sentence fragment
[8] Spelling or wrong word
[9] Comma splice
[10] Abrupt transition
[11] Claim needs evidence
[12] Sentence fragment
[13] Claim needs evidence
[14] Spelling or wrong word
[15] Too informal
[16] Spelling or wrong word
[17] Conclusion only repeats
=====
Should school start later?
Hana Sato: 47.5 / 50

FIX FIRST
1. Quote isn't explained: −1.5 (once). After a quotation, add a sentence of your own that says what it proves.
2. Missing citation: −1 (once). Name the source, so that a reader could find it.

RUBRIC
Thesis: 10 / 10
Evidence: 12.5 / 15
Organization: 10 / 10
Style: 8 / 8
Conventions: 7 / 7

YOUR ESSAY
My grandmother says that the morning has gold in its mouth. She has never sat through chemistry at 7:30. Schools should let students choose between an early and a late schedule, because no single bell suits everyone.
About seven in ten high school students sleep less than eight hours. [1] A counselor at our school told me, “By Thursday, they're running on fumes.” [2] Athletes and students with jobs would still pick the early day, everyone else could sleep.
Two schedules would be hard to organize. But colleges do it every day, and it would make the halls less crowded and things like that.
Choosing our own hours would also teach us something that no class does: how to run our own lives.

NOTES
[1] Missing citation
[2] Quote isn't explained