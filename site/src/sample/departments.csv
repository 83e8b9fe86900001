name,parent,head
Animal Care,,Inês Carvalho
Birds & Mammals,Animal Care,
Penguins,Birds & Mammals,
Seals & Otters,Birds & Mammals,
Fish & Reef,Animal Care,
Veterinary,Animal Care,
Director's Office,,Margaret Lindqvist
Finance,,François Lefèvre
Accounts,Finance,
Payroll,Finance,
Operations,,Chukwuemeka Eze
Facilities,Operations,
Buildings,Facilities,
Life Support,Facilities,
IT,Operations,
Purchasing,Operations,
Animal Feed,Purchasing,
Equipment,Purchasing,
People,,Victoria Adeyemi
Science,,José María Muñoz
Conservation,Science,
Education,Science,
Visitors,,Charlotte Nkemelu
Café & Shop,Visitors,
Front of House,Visitors,
Marketing,Visitors,
