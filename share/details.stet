// What people fill in on the forms. A saved row holds one of these, beside what only the server
// may set.
import ./money { Rates }
import ./words { Name, Place }

pub data PartnerDetails { name: Name, region: Place, rates: Rates }
