// A customer's record, as the caller gives it, and the mistakes that it can have.
part of migration

pub data Customer {
  id: Text,
  plan: Text,                // the old plan, even after a move
  billing_anchor: Date,      // the renewal that all later ones are counted from
  price: Money? = none,      // of one bill, if it isn't the old plan's
  uses: List<Text>? = none,  // if it isn't known, all of the old plan's features
  last_rise_on: Date? = none,
  guarantees: List<Grant> = [],
  events: List<Event> = [],
  moved_to: Bundle? = none,
  notices: List<SentNotice> = [],
}

pub Customer is Json

pub type Mistake =
  | unknown_plan(Text)
  | unknown_feature(Text)
  | unknown_guarantee(Text)
  | unknown_event_kind(Text)
  | repeated
  | moved_without_price
  | unknown_new_plan(Text)
  | unknown_add_on(Text)
  // These three give the day that the notice is for.
  | notice_not_sent_yet(Date)
  | notice_not_for_renewal(Date)
  | repeated_notice(Date)

pub data CustomerError { customer: Text, mistake: Mistake }

pub fn CustomerError.message(self) -> Text {
  reason = match @mistake {
    :unknown_plan(id) => "the plan \"{id}\" isn't in the old catalog"
    :unknown_feature(name) => "the feature \"{name}\" is in neither catalog"
    :unknown_guarantee(id) => "the guarantee \"{id}\" isn't defined"
    :unknown_event_kind(kind) => "the kind of event \"{kind}\" isn't in event_kinds"
    :repeated => "this id is used twice"
    :moved_without_price => "moved_to needs a price"
    :unknown_new_plan(id) => "the plan \"{id}\" isn't in the new catalog"
    :unknown_add_on(id) => "the add-on \"{id}\" isn't in the new catalog"
    :notice_not_sent_yet(on) => "the notice for {on} was sent after today"
    :notice_not_for_renewal(on) => "the notice for {on} isn't for one of their renewals"
    :repeated_notice(on) => "two notices are for {on}"
  }

  "customer \"{@customer}\": {reason}"
}

fn Customer.error(self, take mistake: Mistake) -> CustomerError {
  CustomerError { customer: @id, mistake }
}
