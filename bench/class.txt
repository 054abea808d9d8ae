# Thirty made-up students' personalities, of one to seven lines each, for bench/lessons.sh.

goblin Student1
  otherwise: cheat

goblin Student2
  if they shared and they shared twice: share
  otherwise: share

goblin Student3
  at first: cheat
  if I shared and they cheated: share
  otherwise: share

goblin Student4
  at first: share
  if I cheated: cheat
  if I shared two rounds ago and they cheated twice: share
  otherwise: share

goblin Student5
  if they shared two rounds ago: cheat
  if they cheated two rounds ago: cheat
  if they shared: share
  if I cheated: cheat
  otherwise: cheat

goblin Student6
  at first: cheat
  if I cheated: cheat
  if they shared two rounds ago and they cheated: cheat
  if they shared two rounds ago: share
  if I shared twice and I shared: cheat
  otherwise: share

goblin Student7
  at first: cheat
  if I cheated and they cheated: share
  if they cheated and I shared: share
  if I shared and they cheated two rounds ago: cheat
  if I cheated two rounds ago: cheat
  if I shared: share
  otherwise: share

goblin Student8
  otherwise: cheat

goblin Student9
  at first: share
  otherwise: share

goblin Student10
  if I shared: cheat
  if they cheated: cheat
  otherwise: share

goblin Student11
  at first: share
  if they shared two rounds ago and they cheated: cheat
  if I shared twice: share
  otherwise: share

goblin Student12
  at first: cheat
  if they cheated twice: cheat
  if I shared: cheat
  if they shared: cheat
  otherwise: share

goblin Student13
  at first: share
  if they cheated twice: cheat
  if they shared and I cheated twice: share
  if they cheated and I cheated: cheat
  if they shared and I shared two rounds ago: share
  otherwise: cheat

goblin Student14
  at first: share
  if I cheated twice and I cheated: share
  if I shared two rounds ago: cheat
  if they shared twice and they shared and they shared twice: cheat
  if they cheated: share
  if they shared: share
  otherwise: share

goblin Student15
  otherwise: share

goblin Student16
  if I shared: share
  otherwise: share

goblin Student17
  if they cheated: share
  if they shared twice: cheat
  otherwise: share

goblin Student18
  if I cheated and they cheated twice and they cheated: share
  if they cheated twice and I cheated two rounds ago: share
  if they cheated two rounds ago: cheat
  otherwise: cheat

goblin Student19
  at first: share
  if they cheated two rounds ago: share
  if they shared twice and I cheated two rounds ago: share
  if I shared two rounds ago: share
  otherwise: cheat

goblin Student20
  at first: share
  if I shared twice and they cheated twice: cheat
  if they shared and they shared: share
  if I cheated twice: cheat
  if they cheated: cheat
  otherwise: cheat

goblin Student21
  at first: cheat
  if they cheated twice and they cheated: cheat
  if they shared and they shared two rounds ago: cheat
  if they shared two rounds ago and I cheated two rounds ago: share
  if they shared: share
  if I cheated and they shared two rounds ago: cheat
  otherwise: share

goblin Student22
  otherwise: cheat

goblin Student23
  if they cheated twice and I cheated: cheat
  otherwise: share

goblin Student24
  at first: share
  if they shared twice: share
  otherwise: cheat

goblin Student25
  if they shared two rounds ago: share
  if I shared and they cheated twice: cheat
  if they cheated twice and I shared two rounds ago: cheat
  otherwise: share

goblin Student26
  at first: share
  if they cheated two rounds ago: cheat
  if they shared: share
  if I cheated: share
  otherwise: share

goblin Student27
  at first: cheat
  if I cheated two rounds ago: share
  if I shared twice: cheat
  if they shared twice and they shared: share
  if they shared two rounds ago and I shared two rounds ago: share
  otherwise: share

goblin Student28
  if they cheated twice: cheat
  if they shared twice and I cheated and they shared twice: cheat
  if they cheated two rounds ago and they shared: cheat
  if they shared twice: cheat
  if they shared two rounds ago: share
  if they shared: share
  otherwise: share

goblin Student29
  otherwise: share

goblin Student30
  if I shared twice: share
  otherwise: cheat
