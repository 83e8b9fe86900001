name,title,teams,duties,days_off,stand_in
Margaret Lindqvist,Director,Director's Office,strategy;trustees,Sat;Sun,Chukwuemeka Eze
Chukwuemeka Eze,Deputy Director,Director's Office;Operations,emergency plans;insurance,Fri;Sat,Margaret Lindqvist
Philippa Thorne,Executive Assistant,Director's Office,diaries;meeting rooms;travel bookings,Sat;Sun,Noor Haddad
Inês Carvalho,Curator,Animal Care,animal welfare;zoo license;transfers,Sat;Sun,Søren Dahl
Søren Dahl,Head Keeper,Birds & Mammals;Penguins;Seals & Otters,keeper rotas;enrichment,Mon;Tue,Inês Carvalho
Elizabeth Moyo,Senior Keeper,Penguins,penguin breeding;chick rearing,Sun;Mon,Kenji Watanabe
Kenji Watanabe,Keeper,Penguins,penguin feeding;nest boxes,Wed;Thu,Zoë Papadakis
Zoë Papadakis,Keeper,Penguins;Seals & Otters,keeper talks;otter training,Fri;Sat,Siobhán O'Brien
Siobhán O'Brien,Senior Keeper,Seals & Otters,seal rescue;pup rehabilitation,Tue;Wed,Søren Dahl
Alexandra Petrova,Head Aquarist,Fish & Reef,sharks;dive safety,Sat;Sun,Alexander Reid
Alexander Reid,Aquarist and Diver,Fish & Reef,tank cleaning;dive kit;rays,Tue;Wed,Leilani Kahale
Leilani Kahale,Coral Biologist,Fish & Reef;Conservation,coral nursery;reef lighting,Sun;Mon,Alex Tan
Alex Tan,Aquarist,Fish & Reef,jellyfish;octopus;seahorses,Thu;Fri,Alexandra Petrova
Katarzyna Wójcik,Head Vet,Veterinary,surgery;prescriptions,Sat;Sun,Mohammed Al-Farsi
Mohammed Al-Farsi,Vet,Veterinary,quarantine;sick animals,Mon;Tue,Kate Sullivan
Kate Sullivan,Veterinary Nurse,Veterinary,medicines;lab samples,Wed;Thu,Katarzyna Wójcik
François Lefèvre,Head of Finance,Finance,budgets;audit,Sat;Sun,Wilhelmina de Vries
Wilhelmina de Vries,Accountant,Accounts,tax;monthly reports,Sat;Sun,Rajesh Iyer
Rajesh Iyer,Accounts Clerk,Accounts;Purchasing,invoices;supplier payments,Sun;Mon,Deborah Klein
Deborah Klein,Accounts Clerk,Accounts,expenses;billing;company cards,Fri;Sat,Rajesh Iyer
Robert Müller,Payroll Manager,Payroll,salaries;pensions,Sat;Sun,Anne-Marie Dubois
Anne-Marie Dubois,Payroll Officer,Payroll,payslips;overtime;timesheets,Sat;Sun,Robert Müller
Guðrún Jónsdóttir,Facilities Manager,Facilities,contractors;health and safety,Sat;Sun,Bill Hartley
Giuseppe Romano,Electrician,Buildings,lighting;generators;fire alarms,Sun;Mon,Dorothy Mensah
Dorothy Mensah,Caretaker,Buildings,keys;lockers;parking;repairs,Wed;Thu,Giuseppe Romano
Patrick Doyle,Security Officer,Buildings;Front of House,door passes;first aid;night watch,Mon;Tue,Dorothy Mensah
Bill Hartley,Chief Engineer,Life Support,pumps;filters;leaks,Thu;Fri,Łukasz Nowak
Łukasz Nowak,Engineer,Life Support;Equipment,chillers;spare parts,Sun;Mon,Mei Chen
Mei Chen,Water Chemist,Life Support,water testing;salt mixing,Tue;Wed,Bill Hartley
Oluwaseun Bello,IT Manager,IT,network;wifi;data protection,Sat;Sun,Nguyễn Thị Lan
Nguyễn Thị Lan,Help Desk Analyst,IT,passwords;laptops;email,Fri;Sat,Theodore Walsh
Theodore Walsh,Systems Technician,IT,printers;phones;radios,Mon;Tue,Oluwaseun Bello
Catherine Ashby,Head of Purchasing,Purchasing,contracts;tenders;large orders,Sat;Sun,William Okafor
William Okafor,Senior Buyer,Animal Feed;Equipment,purchase orders;new suppliers;frozen fish,Sat;Sun,Priya Raman
Priya Raman,Buyer,Animal Feed,krill;vitamins;live food,Sat;Sun,Tomás Ibáñez
Tomás Ibáñez,Buyer,Equipment,wetsuits;uniforms;office supplies,Sun;Mon,Ayşe Yılmaz
Ayşe Yılmaz,Storekeeper,Animal Feed;Equipment,deliveries;returns;stock checks,Wed;Thu,Catherine Ashby
Victoria Adeyemi,Head of People,People,HR;employment contracts;grievances,Sat;Sun,Noor Haddad
Noor Haddad,People Adviser,People,HR;new starters;holiday requests,Fri;Sat,Stephen Clarke
Stephen Clarke,Volunteer Coordinator,People;Education,volunteers;recruitment;training,Mon;Tue,Victoria Adeyemi
José María Muñoz,Head of Science,Science,research permits;grants,Sat;Sun,Eleanor Frost
Eleanor Frost,Marine Ecologist,Conservation,seagrass;beach surveys,Sat;Sun,Tāne Parata
Tāne Parata,Field Officer,Conservation,turtle tagging;the boat,Sun;Mon,Dmitri Volkov
Dmitri Volkov,Data Analyst,Conservation,tracking data;maps,Sat;Sun,Eleanor Frost
Will Abernathy,Schools Officer,Education,school trips;workshops,Sat;Sun,Guadalupe Reyes
Guadalupe Reyes,Educator,Education,touch pool;sleepovers;signs,Tue;Wed,Stephen Clarke
Charlotte Nkemelu,Head of Visitor Services,Visitors,complaints;opening hours,Mon;Tue,Samuel Achterberg
Francisco Peña,Chef,Café & Shop,catering;allergens;staff meals,Mon;Tue,Jill Marsh
Jill Marsh,Shop Manager,Café & Shop,gifts;staff discount,Wed;Thu,Francisco Peña
Samuel Achterberg,Duty Manager,Front of House,tickets;refunds;accessibility,Wed;Thu,Samantha Oyelaran
Samantha Oyelaran,Receptionist,Front of House,lost property;mail;visitor badges,Sun;Mon,Kim Min-jun
Kim Min-jun,Membership Officer,Front of House;Marketing,memberships;adoptions;donations,Fri;Sat,Charlotte Nkemelu
Renée Fontaine,Press Officer,Marketing,press;filming;social media,Sat;Sun,Steven Clark
Steven Clark,Designer,Marketing,posters;website;photography,Fri;Sat,
Rebecca Strauß,Events Manager,Marketing;Café & Shop,weddings;venue hire,Mon;Tue,Charlotte Nkemelu
