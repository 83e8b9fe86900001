name,parent
Animal Care,
Birds & Mammals,Animal Care
Penguins,Birds & Mammals
Seals & Otters,Birds & Mammals
Fish & Reef,Animal Care
Veterinary,Animal Care
Director's Office,
Finance,
Accounts,Finance
Payroll,Finance
Operations,
Facilities,Operations
Buildings,Facilities
Life Support,Facilities
IT,Operations
Purchasing,Operations
Animal Feed,Purchasing
Equipment,Purchasing
People,
Science,
Conservation,Science
Education,Science
Visitors,
Café & Shop,Visitors
Front of House,Visitors
Marketing,Visitors
