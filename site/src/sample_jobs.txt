teacher, primary school teacher, high school teacher
nurse, registered nurse, RN, school nurse
retired, pensioner
software engineer, software dev, programmer, software eng
student, university student, phd student
sales assistant, shop assistant, sales asst
truck driver, lorry driver, trucker
waiter, waitress, server
accountant, chartered accountant
office manager, office mgr
electrician
writer, author, freelance writer
cleaner, office cleaner, janitor
chef, cook, line cook
unemployed, looking for work, between jobs
doctor, physician, GP
baker, pâtissier, patissier
homemaker, stay at home parent
banker, bank teller
carpenter, joiner
receptionist
lawyer, solicitor, attorney
plumber
bus driver
care worker, carer, home care worker
project manager, project mgr
mechanic, car mechanic
farmer, dairy farmer
police officer, policeman
cashier
hairdresser, hair stylist, barber
graphic designer
social worker
warehouse worker, warehouse picker
barista, café worker, cafe worker
pharmacist
civil engineer, civil eng
secretary
dentist
architect
librarian
firefighter, fireman
security guard
physiotherapist, physio
painter, house painter
journalist, reporter
gardener, landscaper
printer
photographer
estate agent, realtor
postal worker, postman
veterinarian, vet
bartender
welder
musician
taxi driver, cab driver
translator, interpreter
pilot, airline pilot
butcher
florist
