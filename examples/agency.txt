# The days on which each route is flown. These are examples, and not a real timetable.
Flight Kathmandu to Lukla: daily
Flight Lukla to Kathmandu: Mon, Tue, Thu, Sat

# A permit is needed on each day that starts or ends in one of its villages.
Permit Sagarmatha National Park: 7 Apr 2027 to 16 Apr 2027 for Namche, Tengboche
