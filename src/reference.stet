// A description that has passed every check, and is ready to be documented.
import ./loops { endless_types, reports_endless_types }
import ./parameters { parameter_problems }
import ./parser
import ./problems { Invalid, fail_if_any }
import ./service { Service }
import ./sizes { Sizes, has_size_if_finite }
import ./validity { is_finite }

pub type Reference {
  pub readonly service: Service,
  pub readonly requests: Sizes,
  pub readonly responses: Sizes,
}
  claim @requests.side == :request and @responses.side == :response
  claim identical(@requests.types, @service.types) and identical(@responses.types, @service.types)
  claim every name, _ in @service.types { is_finite(@service.types, :response, name) }

pub fn Reference.new(source: Str) -> Reference {
  claim if succeeds {
    parser.parse(source) returns service and identical(result.service, service)
  }

  claim if parser.parse(source) returns service {
    if every name, _ in service.types { is_finite(service.types, :response, name) } {
      succeeds == parameter_problems(service).is_empty()
    } else {
      fails Invalid { problems } and reports_endless_types(problems, service.types, :response)
    }
  }

  service = parser.parse(source)

  // A request needs no more than a response does, so it can end wherever a response can.
  responses = Sizes(service.types, :response)
  fail_if_any(endless_types(responses))
  fail_if_any(parameter_problems(service))
  requests = Sizes(service.types, :request)
  Reference { service, requests, responses }
}
