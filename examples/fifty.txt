# Five branches check ten services, and all fifty checks share a trunk of five links.
link albany east
link boston east
link camden east
link denver west
link eugene west
link east core
link west core
link core pop1
link pop1 pop2
link pop2 pop3
link pop3 edge
link edge spine
link spine rack1
link spine rack2
link rack1 web
link rack1 mail
link rack1 dns
link rack1 files
link rack1 wiki
link rack2 crm
link rack2 chat
link rack2 vpn
link rack2 git
link rack2 backup

agent albany
agent boston
agent camden
agent denver
agent eugene

check albany-web albany east core pop1 pop2 pop3 edge spine rack1 web
check albany-mail albany east core pop1 pop2 pop3 edge spine rack1 mail
check albany-dns albany east core pop1 pop2 pop3 edge spine rack1 dns
check albany-files albany east core pop1 pop2 pop3 edge spine rack1 files
check albany-wiki albany east core pop1 pop2 pop3 edge spine rack1 wiki
check albany-crm albany east core pop1 pop2 pop3 edge spine rack2 crm
check albany-chat albany east core pop1 pop2 pop3 edge spine rack2 chat
check albany-vpn albany east core pop1 pop2 pop3 edge spine rack2 vpn
check albany-git albany east core pop1 pop2 pop3 edge spine rack2 git
check albany-backup albany east core pop1 pop2 pop3 edge spine rack2 backup
check boston-web boston east core pop1 pop2 pop3 edge spine rack1 web
check boston-mail boston east core pop1 pop2 pop3 edge spine rack1 mail
check boston-dns boston east core pop1 pop2 pop3 edge spine rack1 dns
check boston-files boston east core pop1 pop2 pop3 edge spine rack1 files
check boston-wiki boston east core pop1 pop2 pop3 edge spine rack1 wiki
check boston-crm boston east core pop1 pop2 pop3 edge spine rack2 crm
check boston-chat boston east core pop1 pop2 pop3 edge spine rack2 chat
check boston-vpn boston east core pop1 pop2 pop3 edge spine rack2 vpn
check boston-git boston east core pop1 pop2 pop3 edge spine rack2 git
check boston-backup boston east core pop1 pop2 pop3 edge spine rack2 backup
check camden-web camden east core pop1 pop2 pop3 edge spine rack1 web
check camden-mail camden east core pop1 pop2 pop3 edge spine rack1 mail
check camden-dns camden east core pop1 pop2 pop3 edge spine rack1 dns
check camden-files camden east core pop1 pop2 pop3 edge spine rack1 files
check camden-wiki camden east core pop1 pop2 pop3 edge spine rack1 wiki
check camden-crm camden east core pop1 pop2 pop3 edge spine rack2 crm
check camden-chat camden east core pop1 pop2 pop3 edge spine rack2 chat
check camden-vpn camden east core pop1 pop2 pop3 edge spine rack2 vpn
check camden-git camden east core pop1 pop2 pop3 edge spine rack2 git
check camden-backup camden east core pop1 pop2 pop3 edge spine rack2 backup
check denver-web denver west core pop1 pop2 pop3 edge spine rack1 web
check denver-mail denver west core pop1 pop2 pop3 edge spine rack1 mail
check denver-dns denver west core pop1 pop2 pop3 edge spine rack1 dns
check denver-files denver west core pop1 pop2 pop3 edge spine rack1 files
check denver-wiki denver west core pop1 pop2 pop3 edge spine rack1 wiki
check denver-crm denver west core pop1 pop2 pop3 edge spine rack2 crm
check denver-chat denver west core pop1 pop2 pop3 edge spine rack2 chat
check denver-vpn denver west core pop1 pop2 pop3 edge spine rack2 vpn
check denver-git denver west core pop1 pop2 pop3 edge spine rack2 git
check denver-backup denver west core pop1 pop2 pop3 edge spine rack2 backup
check eugene-web eugene west core pop1 pop2 pop3 edge spine rack1 web
check eugene-mail eugene west core pop1 pop2 pop3 edge spine rack1 mail
check eugene-dns eugene west core pop1 pop2 pop3 edge spine rack1 dns
check eugene-files eugene west core pop1 pop2 pop3 edge spine rack1 files
check eugene-wiki eugene west core pop1 pop2 pop3 edge spine rack1 wiki
check eugene-crm eugene west core pop1 pop2 pop3 edge spine rack2 crm
check eugene-chat eugene west core pop1 pop2 pop3 edge spine rack2 chat
check eugene-vpn eugene west core pop1 pop2 pop3 edge spine rack2 vpn
check eugene-git eugene west core pop1 pop2 pop3 edge spine rack2 git
check eugene-backup eugene west core pop1 pop2 pop3 edge spine rack2 backup

check albany-denver albany east core west denver

# No probe ends at pop3, so the links on its two sides look alike.
spare boston-pop1 boston east core pop1
spare denver-pop2 denver west core pop1 pop2
spare camden-edge camden east core pop1 pop2 pop3 edge
spare eugene-spine eugene west core pop1 pop2 pop3 edge spine

round
  down pop1 pop2

round
  down pop3 edge
  loss 30%
  delay 3

# The agent with the best probe is silent.
round
  down pop1 pop2
  stop denver

round
  down rack1 mail
  down eugene west
