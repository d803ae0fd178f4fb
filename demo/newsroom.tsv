دعت الأمم المتحدة إلى وقف إطلاق النار.	The United Nations called for a ceasefire.	0-3 1-2 2-1 3-4 4-6 5-6 6-6
دخل وقف إطلاق النار حيز التنفيذ فجر الاثنين.	The ceasefire took effect at dawn on Monday.	0-2 1-1 2-1 3-1 4-3 5-3 6-4 6-5 7-6 7-7
رحّبت الأُمم المتحدة بالاتفاق.	The UN welcomed the agreement.	0-2 1-1 2-1 3-3 3-4
ما زال «وقف اطلاق النار» صامدا.	The “truce” is still holding.	0-3 1-3 2-1 3-1 4-1 5-2 5-4
استؤنفت محادثات وقف إطلاق النار في القاهرة.	Ceasefire talks resumed in Cairo.	0-2 1-1 2-0 3-0 4-0 5-3 6-4
تم وقف إطلاق النار أمس.	The guns fell silent yesterday.	0-2 1-2 1-3 2-1 3-1 4-4
يقع مقر الأمم المتحدة في نيويورك.	The United Nations has its headquarters in New York.	0-3 1-4 1-5 2-2 3-1 4-6 5-7 5-8
قال رئيس الوزراء إن المحادثات ستستمر.	The prime minister said the talks would continue.	0-3 1-2 2-1 4-4 4-5 5-6 5-7
وصل رئيس الحكومة إلى بيروت.	The prime minister arrived in Beirut.	0-3 1-2 2-1 3-4 4-5
استقال رئيس الوزراء أمس.	The Prime Minister resigned yesterday.	0-3 1-2 2-1 3-4
زار الوفد لبنان.	The delegation visited Lebanon.	0-2 1-0 1-1 2-3
وصلت مساعدات للبنان.	Aid for Lebanon has arrived.	0-3 0-4 1-0 2-1 2-2
اتفقت سوريا ولبنان.	Syria and Lebanon agreed.	0-3 1-0 2-1 2-2
