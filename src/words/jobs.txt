accountant acrobat actor actress actuary admiral agent analyst archaeologist architect artist
assistant astronaut astronomer athlete attorney auditor author babysitter bailiff baker banker
barber barista barrister bartender beekeeper biologist bishop blacksmith bodyguard bookkeeper boss
botanist bouncer boxer brewer bricklayer broker builder bus-driver busboy busker butcher butler
buyer cabbie captain caretaker carpenter cashier caterer chauffeur chef chemist cleaner clerk clown
coach cobbler coder comedian comic composer conductor consultant cook cop coroner counselor courier
cowboy critic curator dancer dean dentist designer detective developer dietitian diplomat director
diver doctor doorman driver drummer economist editor electrician engineer farmer firefighter
fireman fisherman fishmonger flight-attendant florist forester gardener general geologist glazier
goldsmith governor grocer groom guard guide hairdresser handyman historian host housekeeper hunter
illustrator imam inspector interpreter inventor jailer janitor jester jeweler jockey joiner
journalist judge juggler king knight laborer lawyer lecturer librarian lifeguard locksmith logger
lumberjack magician maid mail-carrier mailman manager mason masseur mathematician mayor mechanic
medic merchant midwife miller miner minister model monk mover musician nanny navigator notary
novelist nun nurse officer optician painter paramedic pastor pharmacist photographer physician
physicist pianist pilot pirate plasterer plumber poet police-officer policeman politician pope
porter postman potter president priest principal printer producer professor programmer psychiatrist
psychologist publisher queen rabbi rancher ranger realtor receptionist referee reporter researcher
roofer sailor salesman scientist scout scribe sculptor seamstress secretary security-guard senator
server shepherd sheriff shopkeeper singer smith social-worker soldier solicitor spy steward
stuntman stylist surgeon surveyor tailor tanner taxi-driver teacher technician teller therapist
tiler trader trainer translator truck-driver trucker tutor typist umpire undertaker usher valet
vendor vet veterinarian vicar waiter waitress warden weaver welder writer zookeeper zoologist
