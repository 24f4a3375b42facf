// A description that has passed every check, and is ready to be documented.
import ./loops { endless_types }
import ./parameters { parameter_problems }
import ./parser
import ./problems { fail_if_any }
import ./service { Service }
import ./sizes { Sizes }

pub type Reference {
  pub readonly service: Service,
  pub readonly requests: Sizes,
  pub readonly responses: Sizes,
}
  claim @requests.side == :request and @responses.side == :response

pub fn Reference.new(source: Str) -> Reference {
  service = parser.parse(source)

  // A request needs no more than a response does, so it can end wherever a response can.
  responses = Sizes(service.types, :response)
  fail_if_any(endless_types(responses))
  fail_if_any(parameter_problems(service))
  requests = Sizes(service.types, :request)
  Reference { service, requests, responses }
}
