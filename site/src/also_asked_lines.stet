// The lines that tell a host who else is waiting for a household's answer.
import ../../src/also_asked { OtherHost }

pub view AlsoAskedLines(household_id: Text, other_hosts: List<OtherHost>) {
  for host in other_hosts {
    if host.asked.get(household_id) is some(hands) {
      <small class="also-asked">"Also asked by {host.name} for {hands}"</small>
    }
  }
}
