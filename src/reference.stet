// A description that has passed every check, and is ready to be documented.
import ./loops { endless_types, reports_endless_types }
import ./parameters { parameter_problems }
import ./parser
import ./patches { patch_problems }
import ./problems { Invalid, fail_if_any }
import ./service { Service }
import ./sizes { Sizes, has_size_if_finite }
import ./validity { is_finite_on_both_sides }

pub type Reference {
  pub readonly service: Service,
  pub readonly requests: Sizes,
  pub readonly responses: Sizes,
}
  claim @requests.side == :request and @responses.side == :response
  claim identical(@requests.types, @service.types) and identical(@responses.types, @service.types)
  claim every name, _ in @service.types { is_finite_on_both_sides(@service.types, name) }

pub fn Reference.new(source: Str) -> Reference {
  claim if succeeds {
    parser.parse(source) returns service and identical(result.service, service)
  }

  claim if parser.parse(source) returns service {
    if every name, _ in service.types { is_finite_on_both_sides(service.types, name) } {
      succeeds == (parameter_problems(service).is_empty() and patch_problems(service).is_empty())
    } else {
      fails Invalid { problems } and reports_endless_types(problems, service.types)
    }
  }

  service = parser.parse(source)
  requests = Sizes(service.types, :request)
  responses = Sizes(service.types, :response)
  fail_if_any(endless_types(requests, responses))
  fail_if_any(parameter_problems(service) + patch_problems(service))
  Reference { service, requests, responses }
}
