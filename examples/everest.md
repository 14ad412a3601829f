# Tengboche and the Everest view

Prepared for the Larsen family: [11 days], from [Monday 5 April] to [Thursday 15 April 2027].
The high point is the monastery at Tengboche, on [Day 6].

## Day 1 – Mon 5 Apr 2027 – Arrive in Kathmandu

We meet you at the airport. Please pack tonight for the early flight on [Day 2, Tuesday].

- Overnight: Kathmandu, Hotel Shanker

## Day 2 – Tue 6 Apr – Fly to Lukla, and walk to Phakding

- Start: Kathmandu
- Flight: Kathmandu to Lukla
- Overnight: Phakding, Sherpa Guide Lodge

## Day 3 – Wed 7 Apr – Up to Namche

A long climb from the river, with a first glimpse of Everest.

- Start: Phakding
- Overnight: Namche (3,440 m), Hotel Khangri

## Day 4 – Thu 8 Apr – Around Namche [acclimatisation]

Climb high and sleep low: we walk up to Khumjung, and come back for tea.

- Overnight: Namche (3,440 m), Hotel Khangri

## Day 5 – Fri 9 Apr – To Tengboche

- Start: Namche
- Overnight: Tengboche, Tashi Delek Lodge

## Day 6 – Sat 10 Apr – The monastery, and back to Namche

After morning prayers, we are down in time for the end of the Saturday market.

- Booking: Monastery guide
- Overnight: Namche (3,440 m), Hotel Khangri

## Day 7 – Sun 11 Apr – Down to Lukla

- Overnight: Lukla, Paradise Lodge

## Day 8 – Mon 12 Apr – Fly to Kathmandu

- Flight: Lukla to Kathmandu
- Overnight: Kathmandu, Hotel Shanker

## Day 9 – Tue 13 Apr – In hand for bad weather [spare]

If the flight has gone on time, the day is your own.

- Overnight: Kathmandu, Hotel Shanker

## Day 10 – Wed 14 Apr – Bhaktapur

- Booking: Farewell dinner
- Overnight: Kathmandu, Hotel Shanker

## Day 11 – Thu 15 Apr – Fly home

- Flight: Kathmandu to Doha, QR 647 [fixed]

## Nights in each village

- Kathmandu: 4 nights
- Phakding: 1 night
- Namche: 3 nights
- Tengboche: 1 night
- Lukla: 1 night
- Total: 10 nights

You will need your sleeping bag on [Days 2–7].
